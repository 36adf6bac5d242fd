// Works out what removing a dot would do to its neighbors.

import ./dot { Dot }
import ./picture { Picture, Span }
import ./point { Point, squared_distance }
import ./settings { Settings }
import ./territory { Territory }

// A neighbor, and how much more it can hold.
type Heir { point: Point, room: Int }

// Says whether the neighbors can take over a territory and stay within the upper limit. If one
// couldn't, it would split and put the removed dot back, over and over.
pub fn can_be_absorbed(
  picture: Picture,
  settings: Settings,
  dots: [Dot],
  territory: Territory,
) -> Bool {
  var heirs = territory.neighbors.map(neighbor => {
    Heir { point: dots[neighbor].point, room: settings.upper - dots[neighbor].share }
  })

  // A tie goes to the leftmost and then the topmost, as it will when the cells are shared out.
  heirs.sort_by(heir => (heir.point.x, heir.point.y))
  for span in territory.spans {
    if not hand_over(picture, span, edit heirs) { return false }
  }

  true
}

// Gives each cell to the first of its nearest heirs, and says whether they all had room. The heirs
// go from left to right, and win their stretches of a row in that order. So the one that wins the
// middle cell divides the others between the two halves.
fn hand_over(picture: Picture, span: Span, edit heirs: [Heir]) -> Bool {
  require span.start <= span.end
  decreases span.end - span.start

  if span.start == span.end or picture.weight(span) == 0 { return true }

  column = span.start + (span.end - span.start) / 2
  cell = Point.of_cell(column, span.row)
  at = heirs.find_min_by(heir => squared_distance(heir.point, cell)) else return false
  density = picture.weight(Span { ..span, start: column, end: column + 1 })
  if density > max(heirs[at].room, 0) { return false }

  heirs[at].room -= density
  hand_over(picture, Span { ..span, end: column }, edit heirs[..at + 1])
    and hand_over(picture, Span { ..span, start: column + 1 }, edit heirs[at..])
}
