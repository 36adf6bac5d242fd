// What a round needs to know about the cells around each dot.

import ./mass { Mass }
import ./nearest { Run }
import ./picture { Picture, Span }

// spans has the dot's cells, trimmed to those with density. neighbors has the dots whose cells
// touch its own. Most dots need neither, so they're only filled in on request.
pub data Territory { mass: Mass = Mass {}, spans: List<Span> = [], neighbors: List<Int> = [] }

// Returns a territory for each item of in_detail, with spans and neighbors where that's true. Any
// other dot gets just its spans, if its mass shows that it needs them.
pub fn survey(
  picture: Picture,
  runs: [Run],
  in_detail: [Bool],
  needs_spans: fn(Int, Mass) -> Bool,
) -> List<Territory> {
  var territories = List.filled(in_detail.size, Territory {})
  for run in runs {
    edit territory = territories[run.dot]
    territory.mass.add(picture.mass(run.span))

    // This is quickest now, while the run's cells are in the cache.
    if in_detail[run.dot] { territory.add_span(picture, run.span) }
  }

  lacks_spans = List.filled_by(in_detail.size, dot => {
    not in_detail[dot] and needs_spans(dot, territories[dot].mass)
  })

  for run in runs {
    if lacks_spans[run.dot] { territories[run.dot].add_span(picture, run.span) }
  }

  each_border(runs, (one, other) => {
    if in_detail[one] { territories[one].neighbors.push_unique(other) }
    if in_detail[other] { territories[other].neighbors.push_unique(one) }
  })

  territories
}

fn Territory.add_span(edit self, picture: Picture, span: Span) {
  if picture.trimmed(span) is some(inked) { @spans.push(inked) }
}

// Visits the dots of every two runs that lie side by side or one above the other.
pub fn each_border(runs: [Run], visit: fn(Int, Int)) {
  var above = 0
  for at, run in runs {
    if run.span.start > 0 { visit(runs[at - 1].dot, run.dot) }
    if run.span.row == 0 { continue }

    // Every row is covered in full, so the runs of the row above are used up in step with these.
    loop {
      other = runs[above]
      if other.dot != run.dot { visit(other.dot, run.dot) }
      if other.span.end <= run.span.end { above += 1 }
      if other.span.end >= run.span.end { break }
    }
  }
}
