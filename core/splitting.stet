// Divides an overloaded dot's share among as many dots as it's worth.
//
// Always splitting in two would leave the dots anywhere between the limits, and show as bands in a
// smooth gradient. The cuts are slanted at random, since straight ones settle into a square
// lattice.

import random { Rng }
import ./dot { Dot }
import ./mass { Mass }
import ./picture { Picture, Span }
import ./point { Point, squared_distance }
import ./settings { Settings }

// Some cells, and the number of dots that they should get. Each span starts and ends with a cell
// that has density.
type Piece { spans: List<Span>, count: Int }

// A direction. Cells are ordered along it by their keys, which rise along every row.
type Axis { across: Int, down: Int } where across > 0

const steepest_slope = 64

// Returns the new dots, or none if a split wouldn't add any. A pin stays, and may keep one piece of
// its share in place of a new dot.
pub fn offspring(picture: Picture, settings: Settings, dot: Dot, spans: [Span]) -> List<Point>? {
  claim if result is some(found) {
    found.size > 0 and every point in found { picture.contains(point) }
  }

  // Seeding by position makes a round depend on nothing but the dots that it starts from.
  var rng = random.stream(dot.point.x.units, dot.point.y.units)
  count = max(2, part_of(dot.share, 1, settings.amount))
  var points = divide(picture, Piece { spans, count }, edit rng)
  if dot.is_pinned and kept_by_pin(dot.point, points) is some(at) { _ = points.remove(at) }
  if points.size + Int(dot.is_pinned) >= 2 { points } else { none }
}

// Returns the piece that a pin keeps, which is the nearest. But a share that can't be divided is a
// town of one cell, and would be drawn in the wrong place unless the pin stands in that cell.
fn kept_by_pin(pin: Point, points: [Point]) -> Int? {
  if points is [town] and town != Point.of_cell(pin.column(), pin.row()) { return none }
  points.find_min_by(point => squared_distance(point, pin))
}

// Returns a place for each dot that the cells should get, or fewer if the cells run out.
fn divide(picture: Picture, take whole: Piece, edit rng: Rng) -> List<Point> {
  claim every point in result { picture.contains(point) }

  var points = List<Point>()
  var pieces: List<Piece> = [whole]
  while pieces.pop() is some(piece) {
    if halve(picture, piece, edit rng) is some((low, high)) {
      pieces.push(high)
      pieces.push(low)
    } else {
      points.push(place(picture, piece.spans))
    }
  }

  points
}

// Returns none if the piece needs only one dot, or has only one cell.
fn halve(picture: Picture, piece: Piece, edit rng: Rng) -> (Piece, Piece)? {
  if piece.count == 1 { return none }

  axis = long_axis(piece.spans, edit rng)
  (first, last) = axis.extent(piece.spans)
  if first == last { return none }

  // Every cut from first + 1 to last leaves some density on both sides.
  weight = piece.spans.sum(span => picture.weight(span))
  target = part_of(weight, piece.count / 2, piece.count)
  var cut = first + 1, end = last
  while cut < end {
    tried = cut + (end - cut) / 2
    if weight_before(picture, piece.spans, axis, tried) < target {
      cut = tried + 1
    } else {
      end = tried
    }
  }

  // The cell that reaches the target goes to whichever side that leaves closer to it.
  var taken = weight_before(picture, piece.spans, axis, cut)
  short = weight_before(picture, piece.spans, axis, cut - 1)
  if short > 0 and target - short < taken - target { (cut, taken) = (cut - 1, short) }

  count = part_of(piece.count, taken, weight).clamp(1, piece.count - 1)
  low = piece.spans.filter_map(span => picture.trimmed(axis.before(span, cut)))
  high = piece.spans.filter_map(span => {
    picture.trimmed(Span { ..span, start: axis.before(span, cut).end })
  })

  (Piece { spans: low, count }, Piece { spans: high, count: piece.count - count })
}

fn part_of(whole: Int, part: Int, parts: Int) -> Int {
  whole.mul_div(part, parts, :half_up) else panic("a part is no larger than the whole")
}

// Returns the longer of two random directions at right angles, which keeps the pieces compact.
fn long_axis(spans: [Span], edit rng: Rng) -> Axis {
  one = Axis { across: rng.between(1, steepest_slope), down: rng.between(1, steepest_slope) }
  other = Axis { across: one.down, down: -one.across }
  if one.length(spans) >= other.length(spans) { one } else { other }
}

fn Axis.length(self, spans: [Span]) -> Int {
  (first, last) = @extent(spans)
  last - first
}

// Returns the lowest and the highest key of any cell.
fn Axis.extent(self, spans: [Span]) -> (Int, Int) {
  var first = Int.max_value(), last = Int.min_value()
  for span in spans {
    first = min(first, @across * span.start + @down * span.row)
    last = max(last, @across * (span.end - 1) + @down * span.row)
  }

  (first, last)
}

// Returns the cells of a span whose keys are below cut.
fn Axis.before(self, span: Span, cut: Int) -> Span {
  Span { ..span, end: (cut - @down * span.row).ceil_div(@across).clamp(span.start, span.end) }
}

fn weight_before(picture: Picture, spans: [Span], axis: Axis, cut: Int) -> Int {
  spans.sum(span => picture.weight(axis.before(span, cut)))
}

// If the center is outside the mask, this picks one of the piece's own cells. The mask's nearest
// cell could be the same for two pieces, and the split would then undo itself.
fn place(picture: Picture, spans: [Span]) -> Point {
  claim picture.contains(result)

  var mass = Mass {}
  for span in spans { mass.add(picture.mass(span)) }

  center = mass.center() else panic("a piece has density")
  halfway = spans[spans.size / 2]
  [center, Point.of_cell(halfway.start, halfway.row)].first_where(point => picture.contains(point))
    else panic("a cell with density is inside the mask")
}
