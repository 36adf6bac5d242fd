// What a round needs to know about the cells around each dot.

import ./mass { Mass }
import ./nearest { Run }
import ./picture { Picture, Span }

// spans has the dot's cells, trimmed to those with density. neighbors has the dots whose cells
// touch its own. Most dots need neither, so they're only filled in on request.
pub data Territory { mass: Mass = Mass {}, spans: List<Span> = [], neighbors: List<Int> = [] }

// Returns a territory for each item of needs_neighbors. Whether a dot needs spans may depend on its
// mass.
pub fn survey(
  picture: Picture,
  runs: [Run],
  needs_neighbors: [Bool],
  needs_spans: fn(Int, Mass) -> Bool,
) -> List<Territory> {
  var territories = List.filled(needs_neighbors.size, Territory {})
  for run in runs { territories[run.dot].mass.add(picture.mass(run.span)) }

  gets_spans = List.filled_by(territories.size, dot => needs_spans(dot, territories[dot].mass))
  for run in runs {
    if gets_spans[run.dot] and picture.trimmed(run.span) is some(span) {
      territories[run.dot].spans.push(span)
    }
  }

  each_border(runs, (one, other) => {
    if needs_neighbors[one] { territories[one].neighbors.push_unique(other) }
    if needs_neighbors[other] { territories[other].neighbors.push_unique(one) }
  })

  territories
}

// Visits the dots of every two runs that lie side by side or one above the other.
pub fn each_border(runs: [Run], visit: fn(Int, Int)) {
  var above = 0
  for at, run in runs {
    if run.span.start > 0 { visit(runs[at - 1].dot, run.dot) }
    if run.span.row == 0 { continue }

    // Every row is covered in full, so the runs of the row above are used up in step with these.
    loop {
      other = runs[above]
      if other.dot != run.dot { visit(other.dot, run.dot) }
      if other.span.end <= run.span.end { above += 1 }
      if other.span.end >= run.span.end { break }
    }
  }
}
