// Decides whether two articles are versions of one story, from the runs of words that they share.
part proofs/matching

import ./match_rules {
  all_runs, articles_match, full_paragraphs, is_clear, opens_within, own_part, own_text, start_of,
  texts_match,
}
import ./wording { Paragraph, Run, run_length }

// This is 12 words in a row. Unrelated articles often share shorter phrases.
const min_shared_runs = 8

// Sharing this much makes a match wherever it is, since few footers are so long.
const long_passage_runs = 200

// An article's opening goes as far as its second full paragraph, since the first may be a standing
// introduction. A short line doesn't count as a full one. Only the start of each is compared.
const opening_paragraphs = 2
const min_paragraph_runs = 4
const opening_runs = 16

// An article's own runs, which leave out its boilerplate. `opening` has a list for each paragraph.
pub type Fingerprint {
  pub readonly runs: Set<Run>,
  opening: List<List<Run>>,
  text: ProofOnly<List<List<Run>>>,
}
  claim every run: Run { @runs.has(run) == all_runs(@text).has(run) }
  claim is_opening(@opening, @text)

spec fn is_opening(opening: [List<Run>], text: [List<Run>]) -> Bool {
  opening.size <= text.size and every at, runs in text {
    (at < opening.size) == (full_paragraphs(text[..at]) < 2)
      and if at < opening.size { opening[at] == start_of(runs) }
  }
}

pub fn Fingerprint.new(
  paragraphs: [Paragraph],
  is_boilerplate: pure fn(Run) -> Bool,
) -> Fingerprint {
  claim every run in result.runs {
    not is_boilerplate(run) and any paragraph in paragraphs { paragraph.runs().has(run) }
  }

  claim result.text == own_text(paragraphs, is_boilerplate)

  spec var text: List<List<Run>> = []
  var runs = Set<Run>(), opening = List<List<Run>>(), full = 0
  for paragraph in paragraphs {
    invariant full == full_paragraphs(text) and is_opening(opening, text)
    invariant every run in runs {
      not is_boilerplate(run) and any each in paragraphs { each.runs().has(run) }
    }

    own = own_runs(paragraph, is_boilerplate)
    spec text += [own]
    runs.extend(own)
    if full < opening_paragraphs { opening.push(copy own.first_items(opening_runs)) }
    if own.size >= min_paragraph_runs { full += 1 }
  }

  Fingerprint { runs, opening, text: proof_only(text) }
}

// This also drops a run that only overlaps boilerplate, as where two passages of it meet.
fn own_runs(paragraph: Paragraph, is_boilerplate: pure fn(Run) -> Bool) -> List<Run> {
  claim every run in result { paragraph.plain_runs().has(run) and not is_boilerplate(run) }
  claim result == own_part(paragraph, is_boilerplate)

  (runs, covered) = (paragraph.runs(), paragraph.cover(is_boilerplate))
  var own = List<Run>()
  for at, run in runs {
    invariant own
      == range_list(0, at)
        .filter(done => is_clear(paragraph, done, is_boilerplate))
        .map(done => runs.get(done) else 0)
    invariant every kept in own { runs.has(kept) and not is_boilerplate(kept) }

    is_own = not covered[at..].first_items(run_length).has(true)
    prove is_own == is_clear(paragraph, at, is_boilerplate)
    if is_own { own.push(run) }
  }

  own
}

// How alike two articles are, in millionths of all the runs that either has.
pub fn likeness(a: Fingerprint, b: Fingerprint) -> Int {
  likeness_of(count_shared(a, b), a.runs.size, b.runs.size)
}

pub fn likeness_of(shared: Int, a_runs: Size, b_runs: Size) -> Int {
  if shared == 0 { 0 } else { shared * 1_000_000 / (a_runs + b_runs - shared) }
}

// At least half of the shorter article has to be in the longer one. A footer that isn't yet known
// as boilerplate can be over half of a brief, so a short overlap also has to include the opening of
// one of them.
fn is_match(a: Fingerprint, b: Fingerprint) -> Bool {
  claim if result {
    any run in a.runs { b.runs.has(run) }
  }

  claim result == texts_match(a.text, b.text)

  proof same_size(a.runs, all_runs(a.text))
  proof same_size(b.runs, all_runs(b.text))
  shared = count_shared(a, b)
  shared >= min_shared_runs
    and shared * 2 >= min(a.runs.size, b.runs.size)
    and (shared >= long_passage_runs or a.has_opening_in(b) or b.has_opening_in(a))
}

fn count_shared(a: Fingerprint, b: Fingerprint) -> Int {
  claim result == all_runs(a.text).intersection(all_runs(b.text)).size()

  proof same_count(a.runs, b.runs, all_runs(a.text).intersection(all_runs(b.text)))
  a.runs.count(run => b.runs.has(run))
}

// A third is enough, since changing one word spoils five runs.
fn Fingerprint.has_opening_in(self, other: Fingerprint) -> Bool {
  claim result == opens_within(@text, all_runs(other.text))

  @opening.all(runs => runs.count(run => other.runs.has(run)) * 3 >= runs.size)
}

// An article that others are compared with. `rest` leaves out its top lines.
pub type Probe { pub readonly whole: Fingerprint, rest: Fingerprint }
  claim every run in @rest.runs { @whole.runs.has(run) }

pub fn Probe.new(
  paragraphs: [Paragraph],
  top_lines: Size,
  is_boilerplate: pure fn(Run) -> Bool,
) -> Probe {
  require top_lines <= paragraphs.size
  claim result.is_of(paragraphs, top_lines, is_boilerplate)

  whole = Fingerprint(paragraphs, is_boilerplate)
  rest = if top_lines == 0 { whole } else { Fingerprint(paragraphs[top_lines..], is_boilerplate) }
  Probe { whole, rest }
}

pub spec fn Probe.is_of(
  self,
  paragraphs: [Paragraph],
  top_lines: Size,
  is_boilerplate: pure fn(Run) -> Bool,
) -> Bool {
  top_lines <= paragraphs.size
    and @whole.text == own_text(paragraphs, is_boilerplate)
    and @rest.text == own_text(paragraphs[top_lines..], is_boilerplate)
    and @is_free_of(is_boilerplate)
}

spec fn Probe.is_free_of(self, is_boilerplate: pure fn(Run) -> Bool) -> Bool {
  every run in @whole.runs { not is_boilerplate(run) }
}

spec fn Probe.matches(
  self,
  paragraphs: [Paragraph],
  top_lines: Size,
  is_boilerplate: pure fn(Run) -> Bool,
) -> Bool {
  require top_lines <= paragraphs.size

  texts_match(@whole.text, own_text(paragraphs, is_boilerplate))
    or texts_match(@rest.text, own_text(paragraphs[top_lines..], is_boilerplate))
}

// Returns the two articles' likeness if they match, whole or with the top lines left out of both.
pub fn Probe.compare(
  self,
  paragraphs: [Paragraph],
  top_lines: Size,
  is_boilerplate: pure fn(Run) -> Bool,
) -> Int? {
  require top_lines <= paragraphs.size
  claim if @is_free_of(is_boilerplate) {
    (result is not none) == @matches(paragraphs, top_lines, is_boilerplate)
  }

  if not @could_match(paragraphs, top_lines, is_boilerplate) { return none }
  whole = @fingerprint_other(paragraphs, is_boilerplate)
  is_found = is_match(@whole, whole)
    or if top_lines == 0 {
      is_match(@rest, whole)
    } else {
      is_match(@rest, @fingerprint_other(paragraphs[top_lines..], is_boilerplate))
    }

  if is_found { likeness(@whole, whole) } else { none }
}

// A run of this article's own is known not to be boilerplate, which saves most of the lookups.
fn Probe.fingerprint_other(
  self,
  paragraphs: [Paragraph],
  is_boilerplate: pure fn(Run) -> Bool,
) -> Fingerprint {
  claim if @is_free_of(is_boilerplate) { result.text == own_text(paragraphs, is_boilerplate) } by {
    same_own_text(
      paragraphs,
      run => not @whole.runs.has(run) and is_boilerplate(run),
      is_boilerplate,
    )
  }

  Fingerprint(paragraphs, run => not @whole.runs.has(run) and is_boilerplate(run))
}

// Quickly rules out most articles, which only share a few phrases with this one. Top lines count
// toward what's shared but not toward either's size, so one pass serves for both ways of matching.
fn Probe.could_match(
  self,
  paragraphs: [Paragraph],
  top_lines: Size,
  is_boilerplate: pure fn(Run) -> Bool,
) -> Bool {
  require top_lines <= paragraphs.size
  claim if @matches(paragraphs, top_lines, is_boilerplate) { result }

  most_shared = paragraphs.sum(paragraph => paragraph.runs().count(run => @whole.runs.has(run)))
  prove most_shared == shared_with(paragraphs, @whole.runs)
  proof limits_on_a_match(self, paragraphs, top_lines, is_boilerplate)
  if most_shared < min_shared_runs { return false }
  if most_shared * 2 >= @rest.runs.size { return true }

  var theirs = Set<Run>()
  for at, paragraph in paragraphs[top_lines..] {
    invariant every run in theirs {
      all_runs(own_text(paragraphs[top_lines..], is_boilerplate)).has(run)
    }

    theirs.extend(own_runs(paragraph, is_boilerplate))
    proof within_own_text(paragraphs[top_lines..], at, is_boilerplate)
    proof set_size(theirs, all_runs(own_text(paragraphs[top_lines..], is_boilerplate)))
    if theirs.size > most_shared * 2 { return false }
  }

  true
}

pub proof fn boilerplate_alone_never_matches(
  a: [Paragraph],
  a_top_lines: Size,
  b: [Paragraph],
  b_top_lines: Size,
  is_boilerplate: pure fn(Run) -> Bool,
) {
  require a_top_lines <= a.size and b_top_lines <= b.size
  require every in_a in a {
    every in_b in b {
      every run in in_a.runs() {
        if in_b.runs().has(run) { is_boilerplate(run) }
      }
    }
  }

  claim if Probe(a, a_top_lines, is_boilerplate) returns probe {
    if probe.compare(b, b_top_lines, is_boilerplate) returns found { found is none }
  }
}

pub proof fn matches_follow_the_rules(
  a: [Paragraph],
  a_top_lines: Size,
  b: [Paragraph],
  b_top_lines: Size,
  is_boilerplate: pure fn(Run) -> Bool,
) {
  require a_top_lines <= a.size and b_top_lines <= b.size
  claim if Probe(a, a_top_lines, is_boilerplate) returns probe {
    if probe.compare(b, b_top_lines, is_boilerplate) returns found {
      (found is not none) == articles_match(a, a_top_lines, b, b_top_lines, is_boilerplate)
    }
  }
}
