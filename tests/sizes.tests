import json
import random
import stipple { Dot, Drawing, Picture, Point, Settings }

test "any radius that's accepted gives sizes that can be drawn and saved" (seed: u32) {
  var rng = random.new(seed)
  picture = Picture.unmasked(3, 1, [0, 1, Int.max_value() - 1])
  dots =
    List.filled_by(3, column => Dot { point: Point.of_cell(column, 0), is_pinned: column == 0 })
  amount = rng.between(1, Int.max_value() >> rng.below(63))
  for exponent in [rng.between(-323, -305), rng.between(-305, 295), rng.between(295, 308)] {
    settings = Settings.new(amount, radius: 10.0.pow(F64(exponent))) catch :bad_radius {
      expect exponent < -305 or exponent > 295
      continue
    }

    sized = Drawing.new(picture, settings, dots).dots
    expect sized.all(dot => dot.radius.is_finite() and dot.radius > 0.0)
    expect json.decode<List<Dot>>(json.encode(sized)) == sized
  }
}
