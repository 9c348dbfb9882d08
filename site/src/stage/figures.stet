// The actors, as paper puppets. Each faces right, and stands on the origin.
import ../rules/cast { Resident }

const skin: Literal = "#f5c6a0"

pub view Figure(who: Resident) {
  <g class="inked">
    match who {
      :colonel => <Colonel/>
      :aunt => <Aunt/>
      :tilly => <Tilly/>
      :dog => <Dog/>
    }
  </g>
}

view Legs(length: Int, color: Literal) {
  <path class="leg" d="M-10 {-length}h8v{length - 5}q7 0 7 5h-15z" fill={color}/>
  <path class="leg other" d="M2 {-length}h8v{length - 5}q7 0 7 5h-15z" fill={color}/>
}

view Eyes(x: Int, y: Int) {
  <path d="M{x} {y}v1M{x + 9} {y}v1" stroke-width="3.2"/>
}

view Colonel() {
  <Legs length={34} color="#2f3b57"/>
  <path d="M-19 -28q-8 -46 10 -52h16q24 14 16 52z" fill="#c23b32"/>
  <path d="M-20 -42h44M9 -70v1M12 -61v1M13 -52v1M-14 -77h10" stroke="#f2cf6b" stroke-width="4"/>
  <circle cy="-94" r="17" fill={skin}/>
  <Eyes x={1} y={-100}/>
  <path d="M7 -92q-10 -2 -17 8q10 3 17 -3q7 6 17 2q-7 -9 -17 -7z" fill="#fff"/>
  <circle cx="8" cy="-93" r="3.5" fill="#e58573"/>

  // His ear trumpet.
  <path d="M-13 -94q-12 0 -21 -8l12 -13q1 13 9 21z" fill="#e8c261"/>
}

view Aunt() {
  <Legs length={14} color="#3a2a35"/>
  <path d="M-23 -9q-2 -34 15 -46l-3 -27h20l-2 27q14 16 15 46z" fill="#7a4b9c"/>
  <path d="M-21 -18h42" stroke="#d9c2ea" stroke-width="3"/>
  <path
    d="M-7 -80q7 20 14 0"
    fill="none"
    stroke="#fff"
    stroke-width="3.5"
    stroke-dasharray="0.1 5"
  />
  <circle cx="-8" cy="-114" r="8" fill="#d5d2d8"/>
  <circle cy="-96" r="14" fill={skin}/>
  <path d="M-14 -92q-3 -22 24 -15q-16 0 -24 15z" fill="#d5d2d8"/>
  <circle cx="1" cy="-97" r="4.5" fill="#fff" stroke-width="1.2"/>
  <circle cx="11" cy="-97" r="4.5" fill="#fff" stroke-width="1.2"/>
  <Eyes x={2} y={-98}/>
  <path d="M3 -88h5M4 -72l20 16M27 0v-54q-2 -8 -8 -3" fill="none"/>
}

view Tilly() {
  <Legs length={22} color="#fff8ea"/>
  <path d="M-19 -20l11 -32h16l11 32z" fill="#1f7f8c"/>
  <path d="M-9 -22l5 -24h10l6 24z" fill="#fff8ea"/>
  <path d="M-11 -72q-16 -4 -14 16q10 -2 14 -16zM11 -72q16 -4 14 16q-10 -2 -14 -16z" fill="#dd7630"/>
  <circle cy="-65" r="14" fill={skin}/>
  <path d="M-14 -64q-1 -17 14 -16q12 0 14 11q-16 -8 -28 5z" fill="#dd7630"/>
  <Eyes x={-1} y={-66}/>
  <path d="M0 -59q4 4 8 0" fill="none"/>
  <path d="M-10 -88l18 10v-10l-18 10z" fill="#1f7f8c"/>
}

view Dog() {
  <path class="tail" d="M-20 -26q-12 -4 -10 -20q4 10 14 14z" fill="#a8652f"/>
  <path class="leg" d="M-20 -16h8v12q4 0 4 4h-12z" fill="#fff8ea"/>
  <path class="leg other" d="M5 -16h8v12q4 0 4 4h-12z" fill="#fff8ea"/>
  <rect x="-24" y="-33" width="44" height="23" rx="11" fill="#d9a05f"/>

  // He's named after the biscuit, on account of his currants.
  <path d="M-14 -24h0.1M-6 -18h0.1M-2 -27h0.1" stroke-width="4"/>
  <path d="M6 -32l12 6" stroke="#c23b32" stroke-width="5"/>
  <path d="M6 -40q0 -13 13 -12q7 1 9 8l8 2q2 12 -14 13q-16 0 -16 -11z" fill="#d9a05f"/>
  <path d="M12 -50q-12 2 -8 20q12 -2 8 -20z" fill="#6f3f1f"/>
  <path d="M21 -44v1" stroke-width="3.2"/>
  <path d="M35 -41h0.1" stroke-width="6"/>
}

pub view Housekeeper() {
  <g class="inked">
    <Legs length={14} color="#3a2a35"/>
    <path d="M-24 -9q0 -30 10 -42q-6 -24 8 -26h12q14 4 8 26q10 12 10 42z" fill="#33384a"/>
    <path d="M-8 -13q-2 -24 4 -38v-18h15v18q9 14 9 38z" fill="#fff"/>
    <path d="M-10 -72l-16 14l12 9" fill="none" stroke-width="6"/>
    <circle cy="-89" r="15" fill="#c98f66"/>
    <path d="M-17 -90q-10 -22 14 -22q22 -2 19 15q-18 -5 -33 7z" fill="#fff"/>
    <Eyes x={0} y={-91}/>
    <path d="M1 -81q4 -2 8 0" fill="none"/>
  </g>
}

pub view Parrot() {
  <g class="inked">
    <path d="M-10 -12l-16 32l12 -5l12 -22z" fill="#2f7fc1"/>
    <path d="M-2 -6v6h5M6 -6v6h5" fill="none"/>
    <path d="M-13 -10q-5 -22 2 -36q2 -16 16 -14q14 3 11 20q5 24 -10 34z" fill="#e0402f"/>
    <path d="M-16 -2q-6 -30 10 -34q16 12 -10 34z" fill="#3aa35c"/>
    <path d="M-15 -24q2 -10 9 -12q6 5 4 13z" fill="#f6cf45"/>
    <circle cx="7" cy="-48" r="6" fill="#fff" stroke="none"/>
    <path d="M8 -49v1" stroke-width="3.5"/>
    <path class="jaw" d="M14 -42l9 2q-3 7 -9 4z" fill="#4c4a52"/>
    <path d="M14 -53q15 0 12 17q-4 -6 -12 -6z" fill="#f8e7bd"/>
  </g>
}

// Only his top half is drawn, since he never leaves his seat.
pub view Critic() {
  <g class="inked">
    <path d="M-24 -14q-2 -34 16 -36h16q18 2 16 36z" fill="#33384a"/>
    <path d="M-7 -50l7 24l7 -24z" fill="#fff"/>
    <circle cy="-63" r="16" fill={skin}/>
    <path d="M-22 -73h44v-4h-8l2 -20h-32l2 20h-8z" fill="#33384a"/>
    <circle cx="10" cy="-65" r="5" fill="#fff" stroke-width="1.2"/>
    <Eyes x={1} y={-66}/>
    <path d="M2 -53q4 -4 9 0M15 -64q8 14 -1 26" fill="none" stroke-width="1.5"/>
  </g>
}
