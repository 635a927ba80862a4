// Finds the earlier version that each version of a story is most like. Comparing every pair is too
// much for a live blog, so a run is kept, and looked up, only once for versions in a row that have
// it.
import ./matching { likeness_of }
import ./wording { Run }

// Runs that are in each version from `first` up to, but not including, `end`.
data Span { runs: List<Run>, first: Size, end: Size }

// Versions are numbered from 0, in the order that they're added. `sizes` says how many runs each
// has.
pub type Overlaps { spans: List<Span> = [], sizes: List<Size> = [], newest: Set<Run> = Set() }

pub fn Overlaps.new() -> Overlaps { Overlaps {} }

// Returns the version that's most like one with these runs, or the oldest of equals.
pub fn Overlaps.closest(self, runs: Set<Run>) -> Size? {
  // How many more of them each version has than the one before it.
  var gains = List.filled(@sizes.size + 1, 0)
  for span in @spans {
    count = span.runs.count(run => runs.has(run))
    gains[span.first] += count
    gains[span.end] -= count
  }

  var likenesses = List<Int>(), shared = 0
  for version, size in @sizes {
    shared += gains[version]
    likenesses.push(likeness_of(shared, size, runs.size))
  }

  likenesses.find_max_by(likeness => likeness)
}

pub fn Overlaps.add(edit self, take runs: Set<Run>) {
  version = @sizes.size
  added = runs.keys().filter(run => not @newest.has(run))
  var ongoing: List<Span> = [Span { runs: added, first: version, end: version + 1 }]
  for edit span in @spans {
    if span.end != version { continue }
    kept = span.runs.filter(run => runs.has(run))
    ongoing.push(Span { runs: kept, first: span.first, end: version + 1 })
    span.runs = span.runs.filter(run => not runs.has(run))
  }

  @spans.append(ongoing)
  @spans.retain(span => not span.runs.is_empty())
  @sizes.push(runs.size)
  @newest = runs
}
