// NOTES.md's rules for when two articles match, written plainly for the claims in matching.stet.
// It repeats that module's numbers on purpose, so that a slip in one is caught by the other.
import ./wording { Paragraph, Run }

// Articles match whole, or with the top lines left out of both.
pub spec fn articles_match(
  a: [Paragraph],
  a_top_lines: Size,
  b: [Paragraph],
  b_top_lines: Size,
  is_boilerplate: pure fn(Run) -> Bool,
) -> Bool {
  require a_top_lines <= a.size and b_top_lines <= b.size

  texts_match(own_text(a, is_boilerplate), own_text(b, is_boilerplate))
    or texts_match(
      own_text(a[a_top_lines..], is_boilerplate),
      own_text(b[b_top_lines..], is_boilerplate),
    )
}

// Each paragraph's runs, without any that has a word of boilerplate.
pub spec fn own_text(paragraphs: [Paragraph], is_boilerplate: pure fn(Run) -> Bool) -> [List<Run>] {
  paragraphs.map(paragraph => own_part(paragraph, is_boilerplate))
}

pub spec fn own_part(paragraph: Paragraph, is_boilerplate: pure fn(Run) -> Bool) -> [Run] {
  runs = paragraph.plain_runs()
  range_list(0, runs.size)
    .filter(at => is_clear(paragraph, at, is_boilerplate))
    .map(at => runs.get(at) else 0)
}

pub spec fn is_clear(paragraph: Paragraph, at: Int, is_boilerplate: pure fn(Run) -> Bool) -> Bool {
  every word in at..min(at + 5, paragraph.word_count()) {
    not paragraph.is_covered(word, is_boilerplate)
  }
}

pub spec fn texts_match(a: [List<Run>], b: [List<Run>]) -> Bool {
  shared = all_runs(a).intersection(all_runs(b)).size()
  shared >= 8
    and shared * 2 >= min(all_runs(a).size(), all_runs(b).size())
    and (shared >= 200 or opens_within(a, all_runs(b)) or opens_within(b, all_runs(a)))
}

pub spec fn all_runs(text: [List<Run>]) -> SpecSet<Run> { SpecSet.of(text.flat_map(runs => runs)) }

// Whether `other` has a third of the start of each paragraph, up to the second full one.
pub spec fn opens_within(text: [List<Run>], other: SpecSet<Run>) -> Bool {
  every at, runs in text {
    if full_paragraphs(text[..at]) < 2 {
      start_of(runs).count(run => other.has(run)) * 3 >= start_of(runs).size
    }
  }
}

pub spec fn full_paragraphs(text: [List<Run>]) -> Int { text.count(runs => runs.size >= 4) }

pub spec fn start_of(runs: [Run]) -> [Run] { runs[..min(runs.size, 16)] }
