// Stipples a ball on a round panel, moves the light, and carries on from the same dots. It prints
// both drawings as one SVG.

import markup
import stipple { Dot, Drawing, Picture, Point, Settings }

const side = 600

// Returns a density from 0 to 255. Both x and y run from -1 to 1, and so does light, left to right.
fn darkness(x: F64, y: F64, light: F64) -> Int {
  (across, down) = (x / 0.6, (y + 0.1) / 0.6)
  depth = 1.0 - across * across - down * down
  shade = if depth > 0.0 {
    brightness = max(0.6 * light * across - 0.55 * down + 0.58 * depth.sqrt(), 0.0)
    0.9 - 0.9 * brightness
  } else {
    from_shadow = ((x + 0.25 * light) / 0.55).powi(2) + ((y - 0.52) / 0.15).powi(2)
    (if y > 0.3 { 0.14 } else { 0.04 }) + 0.86 * (-from_shadow * from_shadow).exp()
  }

  (255.0 * shade).to_int_clamped(0, 255)
}

fn lit_from(light: F64) -> Picture {
  var densities = List<Int>(), mask = List<Bool>()
  for row in 0..side {
    for column in 0..side {
      (x, y) = (F64(2 * column + 1) / F64(side) - 1.0, F64(2 * row + 1) / F64(side) - 1.0)
      densities.push(darkness(x, y, light))
      mask.push(x * x + y * y < 0.95)
    }
  }

  Picture.new(side, side, densities, mask)
}

fn circle(dot: Dot) -> Html {
  color = if dot.is_pinned { "crimson" } else { "black" }
  (x, y) = (dot.point.x, dot.point.y)
  "<circle cx=\"{x}\" cy=\"{y}\" r=\"{dot.radius.to_fixed(2)}\" fill=\"{color}\"/>\n"
}

fn settled_circles(edit drawing: Drawing) -> List<Html> {
  outcome = if drawing.settle() { "settled" } else { "still moving" }
  Log.line("{drawing.dots.size} dots, {outcome} after {drawing.rounds} rounds")
  drawing.dots.map(dot => circle(dot))
}

fn main() {
  // The panel hangs from two holes, which have to stay where they are.
  pins = [Dot.pinned(Point { x: 150, y: 80 }), Dot.pinned(Point { x: 450, y: 80 })]
  var drawing = Drawing.new(lit_from(-1.0), Settings.new(amount: 2400, radius: 1.6), from: pins)
  before = settled_circles(edit drawing)

  drawing.set_picture(lit_from(1.0))
  after = settled_circles(edit drawing)

  svg: Html = """
    <svg xmlns="http://www.w3.org/2000/svg" viewBox="0 0 1200 600">
    <rect width="1200" height="600" fill="white"/>
    <g>{before}</g>
    <g transform="translate(600)">{after}</g>
    </svg>
    """
  Console.print(svg.text())
}
