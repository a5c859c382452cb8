// A map of the school yard, with the way from the gate to wherever the family is going.
import ../rules/plan { Place }
import ../rules/routes { Desk }

// The main path runs straight up the middle, from the gate to the front door.
const path_x = 160
const gate_y = 264
const door_y = 88

table position(desk: Desk) -> (Int, Int) {
  :flagpole => (98, 212)
  :tree     => (98, 136)
  :sandbox  => (218, 136)
  :court    => (218, 212)
}

fn way_to(place: Place) -> Text {
  :desk(desk) = place else return "M{path_x} {gate_y}V{door_y}"
  (x, y) = position(desk)
  turn = if x < path_x { -22 } else { 22 }
  "M{path_x} {gate_y}V{y + 22}q0 -22 {turn} -22H{x}"
}

fn name_of(place: Place) -> Text {
  if place is :desk(desk) { "desk {desk.number}" } else { "the front door" }
}

fn description(places: [Place]) -> Text {
  if places.is_empty() { return "The school yard, with no stops yet" }
  "The way from the gate to {places.map(name_of).join(" and ")}"
}

pub view Yard(places: [Place], ...div) {
  <div class="lawn" ...>
    <svg viewBox="0 0 320 292" role="img" aria-label={description(places)}>
      <path class="paving" d={way_to(:indoors)}/>
      for desk in Desk.all { <path class="paving" d={way_to(:desk(desk))}/> }
      <School is_open={places.has(:indoors)}/>
      <Landmarks/>
      <Fence/>
      for place in places key place { <path class="way" d={way_to(place)}/> }
      for desk in Desk.all {
        <DeskSign desk={desk} is_chosen={places.has(:desk(desk))}/>
      }
      <circle class="here" cx={path_x} cy={gate_y} r="7"/>
    </svg>
  </div>
}

view DeskSign(desk: Desk, is_chosen: Bool) {
  (x, y) = position(desk)

  <g class="sign" class.chosen={is_chosen} transform="translate({x} {y})">
    <circle r={if is_chosen { 21 } else { 13 }}/>
    <text>"{desk.number}"</text>
  </g>
}

view School(is_open: Bool) {
  <path d="M44 42H276V88H44Z" fill="#cf8b66"/>
  <path d="M36 44L52 24H268L284 44Z" fill="#66756b"/>
  <path d="M130 88V34L160 14L190 34V88Z" fill="#e0a47f"/>
  <path d="M126 36L160 13L194 36" fill="none" stroke="#4f5d54" stroke-width="5"/>
  <circle cx="160" cy="38" r="8" fill="#fffaf0"/>
  <path d="M160 33V38L156 40" fill="none" stroke="#4f5d54" stroke-width="1.5"/>
  for x in [55, 80, 105, 200, 225, 250] {
    <rect x={x} y="54" width="15" height="20" rx="2" fill="#fdf3d8"/>
  }
  <path class="door" class.open={is_open} d="M148 88V66a12 12 0 0 1 24 0V88Z"/>
}

view Landmarks() {
  // The flagpole.
  <ellipse cx="48" cy="236" rx="13" ry="4" fill="#b4c596"/>
  <path d="M48 236V184" stroke="#66756b" stroke-width="2.5"/>
  <path d="M47 185q-8 -4 -14 0t-14 0v17q8 4 14 0t14 0Z" fill="#3f9483"/>

  // The linden tree.
  <ellipse cx="46" cy="164" rx="22" ry="5" fill="#b4c596"/>
  <path d="M46 164V136" stroke="#75593f" stroke-width="6"/>
  <path d="M32 148a16 16 0 0 1 -4 -31a18 18 0 0 1 36 0a16 16 0 0 1 -4 31Z" fill="#5f9e54"/>

  // The sandbox, with a bucket in it.
  <rect
    x="248"
    y="114"
    width="54"
    height="44"
    rx="7"
    fill="#f2dc9f"
    stroke="#c39a62"
    stroke-width="4"
  />
  <path d="M277 131h15l-2 15h-11Z" fill="#3f9483"/>
  <path d="M255 146q9 -20 19 0Z" fill="#dcbc6e"/>

  // The ball court.
  <rect x="214" y="184" width="92" height="56" rx="5" fill="#8fb5b5"/>
  <g fill="none" stroke="#fffaf0" stroke-width="1.5">
    <path d="M219 189H301V235H219ZM260 189V235M301 199a13 13 0 0 0 0 26"/>
    <circle cx="260" cy="212" r="9"/>
  </g>
}

view Fence() {
  <g fill="none" stroke="#66756b">
    <path d="M8 264H138M182 264H312" stroke-width="14" stroke-dasharray="2 6"/>
    <path d="M8 261H138M182 261H312" stroke-width="1.5"/>
    <path d="M139 251V272M181 251V272" stroke-width="6"/>
  </g>
  <text class="gate" x={path_x} y="283">"Gate"</text>
}
