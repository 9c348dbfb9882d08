// The house, with everyone in it.
import ../rules/cast { Resident, Trick, housekeeper_room }
import ../rules/contest { Round }
import ../rules/house { Door }
import ../rules/household { Household }
import ./figures { Figure, Housekeeper }
import ./forecast { DoorTargets, Loudness, Trails }
import ./layout
import ./props { Cage, Doorway, Tin, Tube }
import ./scenery { Scenery }

pub view Stage(house: Household, forecast: Round?) {
  shut = if forecast is some(round) { round.shut_for_second_ring() } else { house.shut }

  <svg
    class="house"
    viewBox="0 0 {layout.width} {layout.height}"
    role="group"
    aria-label="The house"
  >
    <Scenery/>
    for trick in Trick.all { <Tube trick={trick} is_ringing={false}/> }
    <Cage is_squawking={false}/>
    <Tin is_raided={false}/>
    for door in Door.all { <Doorway door={door} is_shut={shut == door}/> }
    if forecast is some(round) {
      if round.move.trick is some(trick) { <Loudness trick={trick} shut={shut}/> }
      <Trails round={round}/>
    }
    post = layout.on_floor(housekeeper_room, 264.0)
    <g transform="translate({post.x} {post.y}) scale(-1 1)"><Housekeeper/></g>
    for who in Resident.all {
      place = layout.spot(who, house.room(who))
      <g class="actor {who.name}" transform="translate({place.x} {place.y})"><Figure who={who}/></g>
    }
    <DoorTargets/>
  </svg>
}
