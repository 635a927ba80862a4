// Decides whether two articles are versions of one story, from the runs of words that they share.
import ./wording { Paragraph, Run, run_length }

// This is 12 words in a row. Unrelated articles often share shorter phrases.
pub const min_shared_runs = 8

// Sharing this much makes a match wherever it is, since few footers are so long.
const long_passage_runs = 200

// An article's opening goes as far as its second full paragraph, since the first may be a standing
// introduction. A byline doesn't count as a full one. Only the start of each is compared.
const opening_paragraphs = 2
const min_paragraph_runs = 4
const opening_runs = 16

// An article's own runs, which leave out its boilerplate. `opening` has a list for each paragraph.
pub type Fingerprint { pub readonly runs: Set<Run>, opening: List<List<Run>> }

pub fn Fingerprint.new(
  paragraphs: [Paragraph],
  is_boilerplate: pure fn(Run) -> Bool,
) -> Fingerprint {
  claim every run in result.runs {
    not is_boilerplate(run) and any paragraph in paragraphs { paragraph.runs().has(run) }
  }

  var runs = Set<Run>(), opening = List<List<Run>>(), full_paragraphs = 0
  for paragraph in paragraphs {
    own = own_runs(paragraph.runs(), is_boilerplate)
    runs.extend(own)
    if full_paragraphs < opening_paragraphs { opening.push(copy own.first_items(opening_runs)) }
    if own.size >= min_paragraph_runs { full_paragraphs += 1 }
  }

  Fingerprint { runs, opening }
}

// This also drops a run that only overlaps boilerplate, as where two passages of it meet.
fn own_runs(runs: [Run], is_boilerplate: pure fn(Run) -> Bool) -> List<Run> {
  claim every run in result { runs.has(run) and not is_boilerplate(run) }

  marks = runs.map(run => is_boilerplate(run))
  var own = List<Run>()
  for at, run in runs {
    overlapping = marks[max(at - run_length + 1, 0)..min(at + run_length, runs.size)]
    if not overlapping.has(true) { own.push(run) }
  }

  own
}

// How alike two articles are, in millionths of all the runs that either has.
pub fn likeness(a: Fingerprint, b: Fingerprint) -> Int {
  shared = count_shared(a, b)
  if shared == 0 { 0 } else { shared * 1_000_000 / (a.runs.size + b.runs.size - shared) }
}

// At least half of the shorter article has to be in the longer one. A footer that isn't yet known
// as boilerplate can be over half of a brief, so a short overlap also has to include the opening of
// one of them.
pub fn is_match(a: Fingerprint, b: Fingerprint) -> Bool {
  claim if result {
    any run in a.runs { b.runs.has(run) }
  }

  shared = count_shared(a, b)
  shared >= min_shared_runs
    and shared * 2 >= min(a.runs.size, b.runs.size)
    and (shared >= long_passage_runs or a.has_opening_in(b) or b.has_opening_in(a))
}

// Quickly rules out most articles, which only share a few phrases with this one.
pub fn Fingerprint.could_match(
  self,
  paragraphs: [Paragraph],
  is_boilerplate: pure fn(Run) -> Bool,
) -> Bool {
  most_shared = paragraphs.sum(paragraph => paragraph.runs().count(run => @runs.has(run)))
  if most_shared < min_shared_runs { return false }
  if most_shared * 2 >= @runs.size { return true }

  var theirs = Set<Run>()
  for paragraph in paragraphs {
    theirs.extend(own_runs(paragraph.runs(), is_boilerplate))
    if theirs.size > most_shared * 2 { return false }
  }

  true
}

fn count_shared(a: Fingerprint, b: Fingerprint) -> Int { a.runs.count(run => b.runs.has(run)) }

// A third is enough, since changing one word spoils five runs.
fn Fingerprint.has_opening_in(self, other: Fingerprint) -> Bool {
  @opening.all(runs => runs.count(run => other.runs.has(run)) * 3 >= runs.size)
}

pub proof fn boilerplate_alone_never_matches(
  a: [Paragraph],
  b: [Paragraph],
  is_boilerplate: pure fn(Run) -> Bool,
) {
  require every in_a in a {
    every in_b in b {
      every run in in_a.runs() {
        if in_b.runs().has(run) { is_boilerplate(run) }
      }
    }
  }

  claim if Fingerprint(a, is_boilerplate) returns first {
    if Fingerprint(b, is_boilerplate) returns second { not is_match(first, second) }
  }
}
