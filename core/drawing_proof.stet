// The terms that a drawing's claims use. No other code calls these.

part of drawing

// Says that no given dot is lost or added to, unless the mask has no room for any. If none was
// given, one dot holds whatever there is.
spec fn carries_over(picture: Picture, given: [Dot], dots: [Dot]) -> Bool {
  if given.is_empty() { return dots.size == Int(picture.total() > 0) }
  picture.mask.is_empty() or keeps_each(picture, given, dots)
}

// Says that these are the given dots in order, and that only those outside the mask have moved.
spec fn keeps_each(picture: Picture, given: [Dot], dots: [Dot]) -> Bool {
  dots.size == given.size and every at, dot in given {
    dots[at].is_pinned == dot.is_pinned
      and (dots[at].point == dot.point or not picture.contains(dot.point))
  }
}

// Runs step on a copy, so that a claim can call it. To a proof, it's none if step doesn't return.
fn stepped(drawing: Drawing) -> (Drawing, List<Fate>)? {
  var next = copy drawing
  fates = next.step()
  (next, fates)
}

spec fn after_rounds(start: Drawing, count: Int) -> Drawing? {
  if count <= 0 { return start }
  (try stepped(try after_rounds(start, count - 1))).0
}

// Says that every dot stays in the round that follows the first count.
spec fn is_still(start: Drawing, count: Int) -> Bool {
  after_rounds(start, count) is some(drawing)
    and stepped(drawing) is some((_, fates))
    and every fate in fates { fate is :stayed }
}
