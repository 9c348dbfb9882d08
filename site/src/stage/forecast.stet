// What's drawn over the house while the player is choosing.
import ../game
import ../rules/cast { Resident, Trick }
import ../rules/choices { Choice }
import ../rules/contest { Round }
import ../rules/house { Door, Room }
import ./figures { Figure }
import ./layout { corner, spot, threshold, way_through }

// How loud a trick is in each room.
pub view Loudness(trick: Trick, shut: Door?) {
  for room in Room.all {
    loudness = trick.loudness(room, shut)

    <g class="loudness" transform="translate({corner(room).x + 268.0} {corner(room).y + 18.0})">
      <rect x="-23" y="-14" width="46" height="28" rx="14"/>
      <path d="M-16 -3h4l6 -5v16l-6 -5h-4z"/>
      <text x="8" y="7">"{loudness}"</text>
    </g>
  }
}

// Each walker's route, with a ghost of them at the end of it.
pub view Trails(round: Round) {
  for who in Resident.all {
    steps = round.report.walks[Int(who)].steps
    if steps.is_empty() { continue }
    points = way_through(who, round.before.room(who), steps)
    end = spot(who, round.after.room(who))

    // Each trail is at its own height, so that all can be seen where they share a door.
    lift = 44.0 - 11.0 * F64(Int(who))

    <g class="trail {who.name}">
      <polyline points={points.map(point => "{point.x},{point.y - lift}").join(" ")}/>
      <g class="double" transform="translate({end.x} {end.y})"><Figure who={who}/></g>
      <circle cx={end.x} cy={end.y - lift} r="7"/>
    </g>
  }
}

// The panel's list of doors does the same job for a keyboard.
pub view DoorTargets() {
  for door in Door.all {
    choice = Choice.answer(:shut(door))
    if not game.can_pick(choice) { continue }
    (x, y, width, height) = if door.is_hatch() { (-34, -44, 68, 76) } else { (-16, -132, 42, 132) }

    <rect
      class="door-target {door.name}"
      role="presentation"
      class.picked={game.picked == choice}
      transform="translate({threshold(door).x} {threshold(door).y})"
      x={x}
      y={y}
      width={width}
      height={height}
      rx="12"
      on.click={game.pick(choice)}
      on.pointerenter={game.hover(choice)}
      on.pointerleave={game.stop_hovering()}
    />
  }
}
