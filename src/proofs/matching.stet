// Lemmas for the proof that the comparison's shortcuts lose no match.
part of matching

proof fn subset_size(part: SpecSet<Run>, whole: SpecSet<Run>) {
  require every run: Run {
    if part.has(run) { whole.has(run) }
  }

  claim part.size() <= whole.size()
}

proof fn same_size(set: Set<Run>, same: SpecSet<Run>) {
  require every run: Run { set.has(run) == same.has(run) }
  claim set.size == same.size()
}

proof fn same_count(a: Set<Run>, b: Set<Run>, both: SpecSet<Run>) {
  require every run: Run { both.has(run) == (a.has(run) and b.has(run)) }
  claim a.keys().count(run => b.has(run)) == both.size()

  shared = a.keys().filter(run => b.has(run))
  pigeonhole(shared, run => run, both.keys())
  pigeonhole(both.keys(), run => run, shared)
}

proof fn shared_at_most(paragraphs: [Paragraph], ours: Set<Run>, shared: SpecSet<Run>) {
  require every run: Run {
    if shared.has(run) {
      ours.has(run) and any paragraph in paragraphs { paragraph.plain_runs().has(run) }
    }
  }

  claim shared.size() <= shared_with(paragraphs, ours)

  found = paragraphs.flat_map(paragraph => paragraph.plain_runs().filter(run => ours.has(run)))
  prove found.size == shared_with(paragraphs, ours) by { found_size(paragraphs, ours) }
  prove every run in shared.keys() { found.has(run) }
  pigeonhole(shared.keys(), run => run, found)
}

spec fn shared_with(paragraphs: [Paragraph], ours: Set<Run>) -> Int {
  paragraphs.sum(paragraph => paragraph.plain_runs().count(run => ours.has(run)))
}

// The shortcuts in `could_match` only rule out articles that break one of these limits.
proof fn limits_on_a_match(
  probe: Probe,
  paragraphs: [Paragraph],
  top_lines: Size,
  is_boilerplate: pure fn(Run) -> Bool,
) {
  require top_lines <= paragraphs.size
  claim if probe.matches(paragraphs, top_lines, is_boilerplate) {
    most = shared_with(paragraphs, probe.whole.runs)
    most >= 8
      and most * 2 >= min(
        probe.rest.runs.size,
        all_runs(own_text(paragraphs[top_lines..], is_boilerplate)).size(),
      )
  }

  (our_whole, our_rest) = (all_runs(probe.whole.text), all_runs(probe.rest.text))
  whole = all_runs(own_text(paragraphs, is_boilerplate))
  rest = all_runs(own_text(paragraphs[top_lines..], is_boilerplate))
  own_text_is_from(paragraphs, is_boilerplate)
  shared_at_most(paragraphs, probe.whole.runs, our_whole.intersection(whole))
  subset_size(rest, whole)
  subset_size(our_rest, our_whole)
  subset_size(our_rest.intersection(rest), our_whole.intersection(whole))
  same_size(probe.rest.runs, our_rest)
}

proof fn found_size(paragraphs: [Paragraph], ours: Set<Run>) {
  claim paragraphs.flat_map(paragraph => paragraph.plain_runs().filter(run => ours.has(run))).size
    == shared_with(paragraphs, ours)
}

proof fn set_size(part: Set<Run>, whole: SpecSet<Run>) {
  require every run in part { whole.has(run) }
  claim part.size <= whole.size()
}

proof fn within_own_text(paragraphs: [Paragraph], at: Int, is_boilerplate: pure fn(Run) -> Bool) {
  require 0 <= at < paragraphs.size
  claim every run in own_part(paragraphs[at], is_boilerplate) {
    all_runs(own_text(paragraphs, is_boilerplate)).has(run)
  }

  prove own_text(paragraphs, is_boilerplate)[at] == own_part(paragraphs[at], is_boilerplate)
}

proof fn own_part_is_from(paragraph: Paragraph, is_boilerplate: pure fn(Run) -> Bool) {
  claim every run in own_part(paragraph, is_boilerplate) { paragraph.plain_runs().has(run) }
}

proof fn own_text_is_from(paragraphs: [Paragraph], is_boilerplate: pure fn(Run) -> Bool) {
  claim every run: Run {
    if all_runs(own_text(paragraphs, is_boilerplate)).has(run) {
      any paragraph in paragraphs { paragraph.plain_runs().has(run) }
    }
  }

  prove every at, own in own_text(paragraphs, is_boilerplate) {
    every run in own { paragraphs[at].plain_runs().has(run) }
  } by {
    own_part_is_from(paragraphs[at], is_boilerplate)
  }
}

proof fn same_own_part(paragraph: Paragraph, f: pure fn(Run) -> Bool, g: pure fn(Run) -> Bool) {
  require every run: Run { f(run) == g(run) }
  claim own_part(paragraph, f) == own_part(paragraph, g)

  filter_same(
    range_list(0, paragraph.plain_runs().size),
    at => is_clear(paragraph, at, f),
    at => is_clear(paragraph, at, g),
  )
}

proof fn same_own_text(paragraphs: [Paragraph], f: pure fn(Run) -> Bool, g: pure fn(Run) -> Bool) {
  require every run: Run { f(run) == g(run) }
  claim own_text(paragraphs, f) == own_text(paragraphs, g)

  prove every paragraph in paragraphs { own_part(paragraph, f) == own_part(paragraph, g) } by {
    same_own_part(paragraph, f, g)
  }
}
