// The parts of the picture that never move.
import ../rules/house { Door, Room }
import ./furniture { Furniture }
import ./layout { corner, room_height, room_width, stair_foot, threshold }

const stair_count = 10

table wall_color(room: Room) -> Literal {
  :nursery     => "#f6cfc4"
  :landing     => "#dcd3e6"
  :study       => "#b9d3c2"
  :hall        => "#c3dae3"
  :parlour     => "#fbe3a0"
  :dining_room => "#ecc3a5"
  :cellar      => "#b9b3ad"
  :laundry     => "#d7e6e2"
  :kitchen     => "#efe4c6"
}

// How far across a room the middle of its name is. That's clear of the stairs and the hatch above.
table name_place(room: Room) -> F64 {
  :parlour or :dining_room => 167.0
  :cellar                  => 182.0
  :kitchen                 => 95.0
  else                     => 140.0
}

pub view Scenery() {
  <g aria-hidden="true">
    <defs>
      <pattern id="stripes" width="24" height="24" patternUnits="userSpaceOnUse">
        <rect width="10" height="24" fill="#fff" opacity="0.25"/>
      </pattern>
      <pattern id="bricks" width="44" height="36" patternUnits="userSpaceOnUse">
        <path d="M0 1h44M0 19h44M10 1v18M32 19v18" stroke="#000" opacity="0.08" stroke-width="2"/>
      </pattern>
    </defs>
    <Shell/>
    for room in Room.all { <Interior room={room}/> }
    for door in Door.all {
      if door.is_hatch() { <Staircase door={door}/> }
    }
    <path d="M50 170v600M950 170v600" stroke="#4a2c22" stroke-width="12"/>
    // Inside walls only come down as far as the tops of their doors.
    <path
      d="M350 170v600M650 170v600"
      stroke="#4a2c22"
      stroke-width="12"
      stroke-dasharray="60 140"
    />
    for room in Room.all {
      // The longest name only just fits on a phone, so its width can't be left to the font.
      <text
        class="room-name"
        x={corner(room).x + name_place(room)}
        y={corner(room).y + 21.0}
        textLength={if room == :dining_room { some(134) } else { none }}
        lengthAdjust="spacingAndGlyphs"
      >
        {room.title}
      </text>
    }
  </g>
}

view Shell() {
  <rect x="0" y="768" width="1000" height="22" fill="#6b4430"/>
  <g class="inked">
    <path d="M742 30h46v80h-46zM736 22h58v12h-58z" fill="#a9513d"/>
    <path d="M16 170L330 14H670L984 170Z" fill="#56606f"/>
    <path d="M120 158L345 32H655L880 158Z" fill="#8d6a4e"/>
    <path
      d="M345 32v126M655 32v126M235 94v64M765 94v64M345 80l48 -48M655 80l-48 -48"
      stroke="#5f4231"
      stroke-width="7"
    />
    <path d="M258 158v-26q0 -12 12 -12h44q12 0 12 12v26zM258 136h68M292 132v10" fill="#3f6b66"/>
    <path d="M680 158v-22h46v22zM688 136v-16h30v16z" fill="#d8a7a0"/>
  </g>
  <rect x="44" y="158" width="912" height="612" fill="#4a2c22"/>
}

view Interior(room: Room) {
  <g transform="translate({corner(room).x} {corner(room).y})">
    <rect width={room_width} height={room_height} fill={wall_color(room)}/>
    if room.floor == 2 {
      <rect width={room_width} height={room_height} fill="url(#bricks)"/>
    } else {
      <rect width={room_width} height="140" fill="url(#stripes)"/>
      <rect y="140" width={room_width} height="48" fill="#5a3520" opacity="0.16"/>
    }
    <rect y="183" width={room_width} height="5" fill="#a87b52"/>
    <g class="furniture"><Furniture room={room}/></g>
  </g>
}

view Staircase(door: Door) {
  (foot, top) = (stair_foot(door), threshold(door))
  step = "v{(top.y - foot.y) / F64(stair_count)}h{(top.x - foot.x) / F64(stair_count)}"
  back = if top.x > foot.x { 16 } else { -16 }

  <path
    class="furniture"
    d="M{foot.x} {foot.y}{step.repeat(stair_count)}h{back}L{foot.x + F64(back)} {foot.y}z"
    fill="#c99d6e"
  />
}
