// Works out what removing a dot would do to its neighbors.

import ./dot { Dot }
import ./picture { Picture, Span }
import ./point { Point, squared_distance }
import ./settings { Settings }
import ./territory { Territory }

// Says whether the neighbors can take over a territory and stay within the upper limit. If one
// couldn't, it would split and put the removed dot back, over and over.
pub fn can_be_absorbed(
  picture: Picture,
  settings: Settings,
  dots: [Dot],
  territory: Territory,
) -> Bool {
  heirs = territory.neighbors.map(neighbor => dots[neighbor])
  var shares = heirs.map(heir => heir.share)
  for span in territory.spans {
    for column in span.start..span.end {
      density = picture.weight(Span { row: span.row, start: column, end: column + 1 })
      if density == 0 { continue }

      // A tie goes to the leftmost and then the topmost, as it will when the cells are shared out.
      cell = Point.of_cell(column, span.row)
      heir = heirs.find_min_by(
        heir => (squared_distance(heir.point, cell), heir.point.x, heir.point.y)
      ) else return false
      shares[heir] += density
      if shares[heir] > settings.upper { return false }
    }
  }

  true
}
