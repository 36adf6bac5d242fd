// What a round needs to know about the cells around each dot.

import ./mass { Mass }
import ./nearest { Run }
import ./picture { Picture, Span }

// spans has the dot's cells, trimmed to those with density. neighbors has the dots whose cells
// touch its own. Most dots need neither, so they're only filled in on request.
pub data Territory { mass: Mass = Mass {}, spans: List<Span> = [], neighbors: List<Int> = [] }

// Returns a territory for each item of in_detail.
pub fn survey(picture: Picture, runs: [Run], in_detail: [Bool]) -> List<Territory> {
  var territories = List.filled(in_detail.size, Territory {})
  for run in runs {
    edit territory = territories[run.dot]
    territory.mass.add(picture.mass(run.span))
    if in_detail[run.dot] and picture.trimmed(run.span) is some(span) { territory.spans.push(span) }
  }

  each_border(runs, (one, other) => {
    if in_detail[one] { territories[one].neighbors.push_unique(other) }
    if in_detail[other] { territories[other].neighbors.push_unique(one) }
  })

  territories
}

// Visits the dots of every two runs that lie side by side or one above the other.
fn each_border(runs: [Run], visit: fn(Int, Int)) {
  var above = 0
  for at, run in runs {
    if run.span.start > 0 { visit(runs[at - 1].dot, run.dot) }
    if run.span.row == 0 { continue }

    // Every row is covered in full, so the runs of the row above are used up in step with these.
    loop {
      other = runs[above]
      if other.dot != run.dot { visit(other.dot, run.dot) }
      if other.span.end <= run.span.end { above += 1 }
      if other.span.end >= run.span.end { break }
    }
  }
}
