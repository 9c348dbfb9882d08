// The things in the house that take part in the plot.
import ../rules/cast { Trick }
import ../rules/house { Door, tin_room }
import ./figures { Critic, Parrot }
import ./layout { critics_box, on_floor, threshold }

// The doorbell, the kettle or the telephone, standing on the origin.
pub view Instrument(trick: Trick) {
  <g class="inked instrument">
    match trick {
      :doorbell => {
        <circle cy="-5" r="5" fill="#8c5a3a"/>
        <path d="M-19 -7q7 -6 7 -17q1 -13 12 -13t12 13q0 11 7 17zM0 -37v-6" fill="#f0c040"/>
      }
      :kettle => {
        <path d="M-11 -25q11 -30 24 0" fill="none" stroke-width="3.5"/>
        <path d="M-15 -8l-12 -20l5 -1l11 10z" fill="#d9773f"/>
        <path d="M-17 0q-4 -28 18 -28t18 28zM1 -28v-4" fill="#d9773f"/>
      }
      :telephone => {
        <path d="M-18 0l7 -24h22l7 24z" fill="#33384a"/>
        <path d="M-24 -24q0 -14 24 -14t24 14h-12v-6h-24v6z" fill="#33384a"/>
        <circle cy="-12" r="7" fill="#fff8ea"/>
      }
    }
  </g>
}

table tube_path(trick: Trick) -> Literal {
  :doorbell  => "M440 112h-30q-10 0 -10 10v18q0 10 -10 10H60q-28 0 -28 28V392q0 12 12 12h14"
  :kettle    => "M560 96h44q10 0 10 10v26q0 10 10 10H940q40 0 40 40V628q0 12 -12 12h-28"
  :telephone => "M560 122h26q10 0 10 10v10q0 10 10 10H938q28 0 28 28V228q0 12 -12 12h-14"
}

table instrument_place(trick: Trick) -> (Int, Int) {
  :doorbell  => (88, 420)
  :kettle    => (912, 695)
  :telephone => (910, 298)
}

// A speaking tube, and the thing that it comes out beside.
pub view Tube(trick: Trick, is_ringing: Bool) {
  (x, y) = instrument_place(trick)

  <g class="tube {trick.name}" class.ringing={is_ringing}>
    <path d={tube_path(trick)} class="casing"/>
    <path d={tube_path(trick)} class="brass"/>
    if is_ringing { <path d={tube_path(trick)} class="breath"/> }
    <g transform="translate({x} {y})">
      <Instrument trick={trick}/>
      if is_ringing {
        <circle class="ripple" cy="-20" r="70"/>
        <circle class="ripple late" cy="-20" r="70"/>
      }
    </g>
  </g>
}

pub view Cage(is_squawking: Bool) {
  <g transform="translate(500 156)" class.squawking={is_squawking}>
    <path d="M-52 -6v-58q0 -52 52 -52t52 52v58z" fill="#fbe9b7" opacity="0.85"/>
    <path
      d="M-52 -6v-58q0 -52 52 -52t52 52v58M-32 -6v-58q0 -52 32 -52t32 52v58M-11 -6v-58q0 -52 11 -52t11 52v58M0 -116v-8"
      fill="none"
      stroke="#c2962f"
      stroke-width="2.5"
    />
    <path class="inked" d="M-34 -33h68v4h-68zM-57 -8h114v9h-114z" fill="#d9a93b"/>
    <g transform="translate(0 -33) scale(1.15)"><g class="bird"><Parrot/></g></g>
  </g>
}

pub view CriticsBox(is_heckling: Bool) {
  <g class="critic" transform="translate({critics_box.x} {critics_box.y})">
    <path class="inked" d="M-48 -24v-46q0 -38 48 -38t48 38v46z" fill="#d98a7c"/>
    <g class.startled={is_heckling}><Critic/></g>
    <path class="inked" d="M-52 -26q0 26 22 26h60q22 0 22 -26z" fill="#a32a2a"/>
    <path class="inked" d="M-56 -32h112v8h-112z" fill="#f0c040"/>
  </g>
}

pub view Tin(is_raided: Bool) {
  place = on_floor(tin_room, 262.0)

  <g class="tin" class.raided={is_raided} transform="translate({place.x} {place.y - 57.0})">
    <circle class="glow" cy="-18" r="34"/>
    if is_raided {
      for i in 0..7 {
        <circle
          class="inked crumb"
          cx={-112 + 19 * i}
          cy={50 - i % 2 * 4}
          r="6"
          style.animation-delay="{i * 90}ms"
        />
      }
    }
    <g class="inked">
      <rect x="-18" y="-30" width="36" height="30" rx="3" fill="#2b5fa8"/>
      <circle cy="-14" r="9" fill="#eebf6d"/>
      <path d="M-3 -17h0.1M3 -16h0.1M-1 -11h0.1"/>
      <path class="lid" d="M-20 -29v-6h16q4 -8 8 0h16v6z" fill="#f0c040"/>
    </g>
  </g>
}

pub view Doorway(door: Door, is_shut: Bool) {
  <g
    class="door inked"
    class.shut={is_shut}
    data-door={door.name}
    transform="translate({threshold(door).x} {threshold(door).y})"
  >
    match (door.is_hatch(), is_shut) {
      (false, false) => <path
        class="leaf"
        d="M-4 0v-128l26 10v112zM2 -116l14 5v40l-14 -1zM16 -58v2"
      />
      (false, true) => <path class="leaf" d="M-9 0v-128h18v128zM-15 -64h30v7h-30z"/>
      (true, false) => {
        <rect x="-30" y="-5" width="60" height="17" fill="#e9d7b4" stroke="none"/>
        <path class="leaf" d="M-32 0l30 -42l7 5l-30 42z"/>
      }
      (true, true) => <path class="leaf" d="M-34 -6h68v19h-68zM-7 -6q7 -14 14 0"/>
    }
  </g>
}
