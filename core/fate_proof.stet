// Why lawful fates keep a drawing's rules.

part of fate

// Lawful fates keep the dots inside the mask and the pins in place, and only a removal leaves
// nothing. If all the dots stay, they're as they were.
pub proof fn lawful_outcome(
  picture: Picture,
  settings: Settings,
  dots: [Dot],
  fates: [Fate],
  count: Int,
) {
  require 0 <= count <= dots.size == fates.size
  require every at, dot in dots {
    picture.contains(dot.point) and is_lawful(picture, settings, dot, fates[at])
  }

  claim every dot in outcome(dots, fates, count) { picture.contains(dot.point) }
  claim pins(outcome(dots, fates, count)) == pins(dots[..count])
  claim if outcome(dots, fates, count).size == 0 {
    every at in 0..count { fates[at] is :removed }
  }

  claim if fates.all(fate => fate is :stayed) {
    same_places(outcome(dots, fates, count), dots[..count])
  }

  if count > 0 { lawful_outcome(picture, settings, dots, fates, count - 1) }
}
