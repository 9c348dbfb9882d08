// The house, with everyone in it.
import ../game
import ../rules/cast { Resident, Trick }
import ../rules/house { Door }
import ../show
import ../words/script { Beat, Speaker }
import ./blocking { Pose, at_the_tub, door_opens_at, pose }
import ./curtain { Curtain }
import ./figures { Figure, Housekeeper }
import ./forecast { DoorTargets, Loudness, Trails }
import ./layout
import ./props { Cage, CriticsBox, Doorway, Tin, Tube }
import ./scenery { Scenery }

live shut = door_drawn_shut()

live ringing: Trick? = match show.beat?.act {
  some(:first_ring(trick)) => trick
  some(:second_ring(trick)) => trick
  else => none
}

pub view Stage() {
  // On a narrow screen, whatever starts a farce is some way below the house.
  task come_into_sight {
    run while show.is_replay and show.cue == 0 and not show.is_paused

    Window.scroll_into_view("house")
  }

  <div class="stage">
    <svg
      id="house"
      class="house"
      viewBox="0 0 {layout.width} {layout.height}"
      role="img"
      aria-label="The house"
    >
      <Scenery/>
      for trick in Trick.all { <Tube trick={trick} is_ringing={@ringing == trick}/> }
      <Cage is_squawking={@ringing is not none}/>
      <Tin is_raided={is_raided()}/>
      for door in Door.all { <Doorway door={door} is_shut={@shut == door}/> }
      if not show.is_replay and @ringing is some(trick) { <Loudness trick={trick} shut={@shut}/> }
      if game.forecast is some(round) {
        if round.exchange.trick is some(trick) { <Loudness trick={trick} shut={@shut}/> }
        <Trails round={round}/>
      }
      <Actors/>
      if show.is_replay { <CriticsBox is_heckling={show.beat?.act == :heckle}/> }
      <DoorTargets/>
    </svg>
    if show.beat is some(beat) {
      <Bubble key={show.cue} beat={beat}/>
      if show.is_replay {
        <Curtain title={game.production.title} beat={beat} progress={show.progress}/>
      }
    }
  </div>
}

fn door_drawn_shut() -> Door? {
  if game.forecast is some(round) { return round.shut_for_second_ring() }
  if show.beat is some(beat) and door_opens_at(beat) is some(moment) and show.progress >= moment {
    return none
  }

  show.house.shut
}

// The dog may be alone for a moment in the middle of a round, which doesn't count.
fn is_raided() -> Bool {
  if show.beat is some(beat) {
    beat.act == :finale(:parrot)
  } else {
    show.house.winner() == :parrot
  }
}

view Actors() {
  <Puppet stance={stance_of(:housekeeper) else at_the_tub()}><Housekeeper/></Puppet>
  for who in Resident.all {
    resting = Pose { at: layout.spot(who, show.house.room(who)) }

    <Puppet class="actor {who.name}" stance={stance_of(:resident(who)) else resting}>
      <g
        class.startled={show.beat?.act == :discovery(who)}
        class.feasting={who == :dog and is_raided()}
      >
        <Figure who={who}/>
      </g>
    </Puppet>
  }
}

fn stance_of(actor: Speaker) -> Pose? { pose(actor, try show.beat, show.progress) }

view Puppet(stance: Pose, children: view(), ...g) {
  <g transform="translate({stance.at.x} {stance.at.y})" ...>
    <g class.walking={stance.is_walking} class.turned={stance.faces_left}>children()</g>
  </g>
}

// How far above an actor's feet their words go. The parrot's hang below his cage, and the
// critic's below his box.
table bubble_lift(speaker: Speaker) -> F64 {
  :parrot or :critic => -14.0
  :resident(:dog)    => 68.0
  :resident(:tilly)  => 102.0
  else               => 132.0
}

view Bubble(beat: Beat) {
  at = pose(beat.speaker, beat, show.progress).at

  <p
    class="bubble"
    class.below={beat.speaker is :parrot | :critic}
    style.--across="{100.0 * at.x / layout.width}%"
    style.top="{100.0 * (at.y - bubble_lift(beat.speaker)) / layout.height}%"
  >
    {beat.words}
  </p>
}
