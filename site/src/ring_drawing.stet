// Each of the round's rings as a circle of teams, with an arrow from each to the one that it
// visits. An arrow is dashed until that visit's sheet is in.
import ../../src/rounds { ListedVisit }

const radius = 110.0

// Beyond this the names would overlap, and the list beside the drawing has to do.
const most_teams = 16

data Point { x: F64, y: F64 }

// The first team is at the top, and the rest follow clockwise.
fn on_circle(degrees: F64, distance: F64 = radius) -> Point {
  angle = degrees.to_radians()
  Point { x: distance * angle.sin(), y: -distance * angle.cos() }
}

pub view RingDrawing(visits: List<ListedVisit>) {
  if visits.size > most_teams { return }

  <div class="rings">
    for ring in rings_of(visits) key ring[0].visitor.id { <Ring visits={ring}/> }
  </div>
}

// A ring ends with the visit that goes back to its first team.
fn rings_of(visits: [ListedVisit]) -> List<List<ListedVisit>> {
  var rings = List<List<ListedVisit>>(), start = 0
  for i, visit in visits {
    if visit.host.id != visits[start].visitor.id { continue }
    rings.push(visits[start..i + 1])
    start = i + 1
  }

  rings
}

view Ring(visits: List<ListedVisit>) {
  step = 360.0 / F64(visits.size)

  <svg
    class="ring"
    viewBox="-220 -155 440 310"
    role="img"
    aria-label="The teams in a ring, each visiting the next"
  >
    for i, visit in visits key visit.visitor.id {
      <g class.done={visit.is_handed_in} class.mine={visit.visitor.is_mine}>
        <Arrow from={step * F64(i) + 7.0} to={step * F64(i + 1) - 10.0}/>
        <Stop degrees={step * F64(i)} name={visit.visitor.name}/>
      </g>
    }
  </svg>
}

view Arrow(from: F64, to: F64) {
  (start, end) = (on_circle(from), on_circle(to))

  <path class="arc" d="M {start.x} {start.y} A {radius} {radius} 0 0 1 {end.x} {end.y}"/>
  <path
    class="head"
    d="M -3 -5 L 6 0 L -3 5 Z"
    transform="translate({end.x} {end.y}) rotate({to})"
  />
}

view Stop(degrees: F64, name: Str) {
  (center, label) = (on_circle(degrees), on_circle(degrees, distance: radius + 22.0))

  <circle cx={center.x} cy={center.y} r="8"/>
  <text x={label.x} y={label.y} class.left={label.x < -1.0} class.right={label.x > 1.0}>
    {shortened(name)}
  </text>
}

// Japanese characters are about twice as wide as Latin ones.
fn shortened(name: Str) -> Text {
  var shown = "", width = 0
  for character in name.chars {
    width += if character <= '\u{2e7f}' { 1 } else { 2 }
    if width > 12 { return "{shown}…" }
    shown.push_char(character)
  }

  shown
}

expect shortened("Maintenance") == "Maintenance"
  and shortened("第二組立ライン班") == "第二組立ライ…"
