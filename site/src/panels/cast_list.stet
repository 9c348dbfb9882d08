// A card for each resident, with all that the rules know about them.
import ../rules/cast { Resident, Trick, tie_breaks }
import ../rules/contest { Round }
import ../rules/house { Direction }
import ../rules/household { Household }
import ../rules/walker { full_trust }
import ../stage/figures { Figure }
import ../words/names { name }
import ../words/outlook { outlook, whereabouts }
import ./trick_icon { TrickIcon }

table arrow(direction: Direction) -> Str {
  :left  => "←"
  :right => "→"
  :up    => "↑"
  :down  => "↓"
}

table portrait_frame(who: Resident) -> Literal {
  :colonel => "-36 -124 66 66"
  :aunt    => "-30 -127 60 60"
  :tilly   => "-30 -94 60 60"
  :dog     => "-18 -64 62 62"
}

pub view CastList(house: Household, forecast: Round?) {
  <ul class="cast" aria-label="The residents and their habits">
    for who in Resident.all {
      <li class="resident {who.name}">
        <svg class="portrait" viewBox={portrait_frame(who)} aria-hidden="true">
          <Figure who={who}/>
        </svg>
        <h3>{name(who)}</h3>
        <div class="trusts">
          for trick in Trick.all {
            <TrustMeter trick={trick} trust={house.trust(who, trick)}/>
          }
        </div>
        <Habits who={who}/>
        <p class="outlook">
          if forecast is some(round) { {outlook(round, who)} } else { {whereabouts(house, who)} }
        </p>
      </li>
    }
  </ul>
}

view TrustMeter(trick: Trick, trust: Int) {
  label = "Trust in the {trick.name}: {trust}"

  <span
    class="trust {trick.name}"
    class.spent={trust == 0}
    role="img"
    aria-label={label}
    data-tip={label}
  >
    <TrickIcon trick={trick}/>
    for pip in 0..full_trust { <i class.full={pip < trust}></i> }
  </span>
}

view Habits(who: Resident) {
  <p class="habits">
    "Hears " <b>"{who.hearing}+"</b> ". Walks " <b>{who.pace.with_noun("room", "rooms")}</b>
    if who.opens_doors { ". Opens doors. " } else { ". Goes round shut doors. " }
    if who.haunt is some(room) { "Drifts to the {room.title}. " } else { "Stays put when idle. " }
    <span>"Ties: " <b>{tie_breaks(who).map(arrow).join(" ")}</b></span>
  </p>
}
