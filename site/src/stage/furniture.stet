// What's in each room, drawn from the room's top left corner.
import ../rules/house { Room }

pub view Furniture(room: Room) {
  match room {
    :nursery => <Nursery/>
    :landing => <Landing/>
    :study => <Study/>
    :hall => <Hall/>
    :parlour => <Parlour/>
    :dining_room => <DiningRoom/>
    :cellar => <Cellar/>
    :laundry => <Laundry/>
    :kitchen => <Kitchen/>
  }
}

view Casement(x: Int) {
  <g transform="translate({x} 46)">
    <path d="M0 0h54v66h-54zM27 0v66M0 33h54" fill="#e4f3f7"/>
    <path d="M-6 -4h20q-2 40 -20 74zM60 -4h-20q2 40 20 74z" fill="#d98f86"/>
  </g>
}

view Nursery() {
  <Casement x={130}/>
  <path d="M8 26q50 22 100 6" fill="none"/>
  <path d="M20 31l6 18l10 -13zM66 38l9 16l7 -17z" fill="#8fbfd1"/>
  <path d="M43 37l7 17l9 -16z" fill="#f2cf6b"/>
  <path d="M16 176q36 20 76 0M34 182l6 -26M74 182l-6 -26" fill="none" stroke-width="4"/>
  <path d="M30 146h34l8 -24l18 12l-4 6l-8 -2l-4 22h-42z" fill="#fff8ea"/>
}

view Landing() {
  <ellipse cx="140" cy="70" rx="22" ry="27" fill="#d9b45b"/>
  <ellipse cx="140" cy="70" rx="16" ry="21" fill="#fff8ea"/>
  <path d="M130 86q2 -10 7 -12a8 9 0 1 1 6 0q5 2 7 12z" fill="#8a7a86"/>
  <path d="M240 186v-96h-4v-36q20 -18 40 0v36h-4v96z" fill="#a87550"/>
  <circle cx="256" cy="70" r="13" fill="#fff8ea"/>
  <path d="M249 63l7 7l7 3M256 98v46" fill="none"/>
  <circle cx="256" cy="148" r="7" fill="#e8c261"/>
}

view Study() {
  <path d="M110 186v-134h84v134z" fill="#a87550"/>
  for y in [74, 112, 150] {
    <path d="M118 {y}h70" stroke="#c9857a" stroke-width="26" stroke-dasharray="8 13"/>
    <path d="M127 {y + 2}h60" stroke="#e3d3a4" stroke-width="22" stroke-dasharray="11 10"/>
    <path d="M110 {y + 14}h84"/>
  }
  <path d="M226 128h66v8h-6v50h-6v-50h-42v50h-6v-50h-6z" fill="#8c5a3a"/>
}

view Hall() {
  <path d="M6 186v-120q20 -22 40 0v120z" fill="#4d7f9b"/>
  <path d="M15 72h22v32h-22z" fill="#e4f3f7"/>
  <path d="M16 128h20v6h-20z" fill="#e8c261"/>
  <path d="M140 186v-116M128 186h24M140 88l-14 -12M140 88l14 -12" fill="none" stroke-width="4"/>
  <path d="M144 76h24M149 76v-16h14v16" fill="#6d6670"/>
}

view Parlour() {
  <path d="M140 48h74v48h-74z" fill="#d9b45b"/>
  <path d="M146 54h62v36h-62z" fill="#e4f3f7"/>
  <path d="M146 90v-10q16 -20 32 -2q14 -12 30 -4v16z" fill="#a5c48f"/>
  <path d="M30 186v-74q22 -16 44 0v34h10v40z" fill="#cf8172"/>
  <path d="M236 132h52v7h-22v40l12 7h-32l12 -7v-40h-22z" fill="#8c5a3a"/>
}

view DiningRoom() {
  <Casement x={222}/>
  <path d="M246 186v-50h46v50zM269 142v44M246 142h46" fill="#a87550"/>
  <path d="M254 134q2 -20 15 -20t15 20z" fill="#dd7f8e"/>
  <path
    d="M170 30v26M146 48q24 26 48 0M146 48v-8M194 48v-8"
    fill="none"
    stroke="#b48a2e"
    stroke-width="3"
  />
}

view Cellar() {
  for (x, y) in [(216, 164), (262, 164), (239, 125)] key x {
    <circle cx={x} cy={y} r="22" fill="#a07c58"/>
    <circle cx={x} cy={y} r="15" fill="#b8946c"/>
  }
  <path d="M6 186v-36q16 -14 28 4q18 4 26 32z" fill="#67626a"/>
  <path
    d="M6 0l36 34M6 44q8 -14 26 -18q2 -16 16 -26M6 24q6 -8 14 -10q2 -8 8 -14"
    fill="none"
    stroke="#eee"
  />
}

view Laundry() {
  <path d="M6 36q144 26 288 0" fill="none"/>
  <path d="M40 41l52 6v46l-52 -4z" fill="#fff"/>
  <path d="M120 48h38l4 44h-17l-6 -26l-6 26h-17z" fill="#f3c9cf"/>
  <path d="M184 48h10v24h-18v-8h8z" fill="#9fc3d6"/>
  <path d="M150 152q0 -16 16 -12q8 -14 22 -2q18 -6 20 14z" fill="#fff"/>
  <path d="M144 152h70l-8 34h-54zM148 168h62" fill="#aab7bd"/>
}

view Kitchen() {
  <path d="M30 52h84M48 52v16M76 52v12M100 52v18" fill="none" stroke-width="3"/>
  <circle cx="48" cy="80" r="13" fill="#d9935f"/>
  <circle cx="76" cy="73" r="9" fill="#d9935f"/>
  <circle cx="100" cy="78" r="8" fill="#d9935f"/>
  <path d="M232 186v-54h-4v-7h66v61z" fill="#4c4a52"/>
  <path d="M244 146h36v26h-36zM253 146v26M262 146v26M271 146v26" fill="#f29a45"/>
}
