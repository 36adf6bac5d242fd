// Compares the shares of thousands of dots, packed in towns and sparse between them, with those
// that come from trying every dot for every cell.

import random { Rng }
import stipple { Dot, Drawing, Picture, Settings }
import ./helpers/checks { check }

fn dot_map(width: Int, height: Int, edit rng: Rng) -> List<Int> {
  towns = List.filled_by(20, _ => (rng.below(width), rng.below(height), rng.between(20, 400)))
  List.filled_by(width * height, cell => {
    var density = 1
    for (column, row, area) in towns {
      spread = area + (cell % width - column).pow(2) + (cell / width - row).pow(2)
      density += 2000 * area * area / (spread * spread)
    }

    density
  })
}

fn plain_shares(width: Int, densities: [Int], mask: [Bool], dots: [Dot]) -> List<Int> {
  var shares = List.filled(dots.size, 0)
  for cell, density in densities {
    if not mask[cell] { continue }

    (x, y) = (100 * (cell % width) + 50, 100 * (cell / width) + 50)
    nearest = dots.find_min_by(dot => {
      (across, down) = (dot.point.x.units - x, dot.point.y.units - y)
      (across * across + down * down, across, down, not dot.is_pinned)
    }) else panic("there is a dot")

    shares[nearest] += density
  }

  shares
}

fn main() {
  var rng = random.new(7)
  for (width, height) in [(400, 300), (2000, 40), (40, 2000)] {
    densities = dot_map(width, height, edit rng)
    mask = List.filled_by(densities.size, cell => (cell % width + 2 * (cell / width)) % 150 < 130)
    picture = Picture.new(width, height, densities, mask)
    var drawing = Drawing.new(picture, Settings.new(picture.total() / 5000))
    for max_rounds in [1, 500] {
      _ = drawing.settle(max_rounds)
      shares = drawing.dots.map(dot => dot.share)
      name = "{width} by {height}, after round {drawing.rounds}"
      Console.print("{name}: {shares.size} dots")
      check(name, "there are thousands of dots", shares.size >= 3000)
      due = plain_shares(width, densities, mask, drawing.dots)
      check(name, "each dot has its nearest cells", shares == due)
    }
  }
}
