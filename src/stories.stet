// Keeps each stored article in the right story.
import ./chains
import ./grouping { Pair }
import ./matching { Probe }
import ./state { Article, Body, Correction, Match, Placement, Ruling, State, Wording }
import ./story_rules {
  are_separated, follows_links, is_blocked, is_linked, is_matched, is_probe_for, rejoins_chains,
  should_match, stands_alone,
}
import ./wording { anchors_of, Paragraph }

pub fn add_article(edit state: State, id: Str, take article: Article, take body: Body) {
  claim if (old state).keeps_separations() { state.keeps_separations() }
  claim if (old state).keeps_chains() { state.keeps_chains() }
  claim follows_links(state, [id])

  save_article(edit state, id, article, body)
  rematch(edit state, [id])
}

// Withdraws `source`, and adds an article to its chain. That has to come before any grouping, or a
// match could put the correction in another story for a moment, and merge their lineages for good.
pub fn add_correction(
  edit state: State,
  id: Str,
  source: Str,
  take article: Article,
  take body: Body,
) {
  require state.articles.has(source)
  claim state.corrections.row(id)?.source == source and state.withdrawals.row(source) is not none
  claim if (old state).keeps_separations() { state.keeps_separations() }
  claim if (old state).keeps_chains() { state.keeps_chains() }
  claim follows_links(state, [id])

  state.withdraw(source, article.posted_at)
  save_article(edit state, id, article, body)
  original = state.original_of(source)
  old_sentences = chains.old_sentences(state, original, state.wording_of(id))
  state.corrections.insert(id, Correction { source, original, old_sentences })
  rematch(edit state, [id])
}

fn save_article(edit state: State, id: Str, take article: Article, take body: Body) {
  state.wordings.insert(id, Wording { paragraphs: body.paragraphs.map(text => Paragraph(text)) })
  state.articles.insert(id, article)
  state.bodies.insert(id, body)
  state.placements.insert(id, Placement { story: id, lineage: id })
}

// Compares these articles with the archive, and regroups them by what they match now.
pub fn rematch(edit state: State, ids: [Text]) {
  claim if (old state).keeps_separations() { state.keeps_separations() }
  claim follows_links(state, ids)
  claim rejoins_chains(old state, state, ids)

  for id in ids {
    probe = probe_for(state, id)
    found = find_matches(state, id, probe, find_candidates(state, id, probe))
    save_matches(edit state, id, found)
  }

  regroup(edit state, ids)
}

fn probe_for(state: State, id: Str) -> Probe {
  claim is_probe_for(state, id, result)

  paragraphs = state.wording_of(id)
  Probe(paragraphs, state.count_top_lines(id, paragraphs), run => state.is_boilerplate(run))
}

// Words can't tell a house notice from a rewritten story, so two corrections never match.
fn may_match(state: State, a: Str, b: Str) -> Bool {
  not (state.is_correction(a) and state.is_correction(b))
}

// Returns the other articles that share an anchor with this one and may match it, or that did
// before.
fn find_candidates(state: State, id: Str, probe: Probe) -> Set<Text> {
  anchors = anchors_of(state.wording_of(id)).filter(run => probe.whole.runs.has(run))
  var candidates = state.holders(anchors, other => may_match(state, id, other))
  for ((a, b), _) in state.matches_of(id) { candidates.extend([a, b]) }
  candidates.swap_remove(id)
  candidates
}

// Returns each candidate that matches this article, and their likeness.
fn find_matches(state: State, id: Str, probe: Probe, candidates: Set<Text>) -> Map<Text, Int> {
  proved require is_probe_for(state, id, probe)
  claim every other: Text {
    result.has(other) == (candidates.has(other) and should_match(state, id, other))
  }

  var found = Map<Text, Int>()
  for other in candidates {
    invariant every done: Text {
      found.has(done)
        == (candidates.has(done) and not _rest.has(done) and should_match(state, id, done))
    }

    if compare(state, id, probe, other) is some(likeness) { found[other] = likeness }
  }

  found
}

fn compare(state: State, id: Str, probe: Probe, other: Str) -> Int? {
  proved require is_probe_for(state, id, probe)
  claim (result is not none) == should_match(state, id, other)

  if not may_match(state, id, other) { return none }
  theirs = state.wording_of(other)
  probe.compare(theirs, state.count_top_lines(other, theirs), run => state.is_boilerplate(run))
}

fn save_matches(edit state: State, id: Str, found: Map<Text, Int>) {
  claim every other, _ in found { state.matches.row(by_age(id, other)) is not none }
  claim every other: Text {
    if state.matches.row(by_age(id, other)) is not none { found.has(other) or found.has(id) }
  }

  for ((a, b), _) in state.matches_of(id) {
    if not found.has(a) and not found.has(b) { state.matches.remove((a, b)) }
  }

  for other, likeness in found { state.matches.put(by_age(id, other), Match { likeness }) }
}

// The two needn't be in one story yet. Each other version goes with the one that it's most like.
pub fn separate(edit state: State, a: Str, b: Str, take ruling: Ruling) {
  proved require state.original_row(a) != state.original_row(b)

  if state.separations.has(by_age(a, b)) { return }
  state.separations.insert(by_age(a, b), ruling)
  regroup(edit state, [a, b])
}

// Returns false if the two can't be joined without undoing a separation or an earlier join. The
// caller then has to discard the change.
pub fn join(edit state: State, a: Str, b: Str, take ruling: Ruling) -> Bool {
  require a != b

  if not state.joins.has(by_age(a, b)) { state.joins.insert(by_age(a, b), ruling) }
  regroup(edit state, [a, b])
  state.story_of(a) == state.story_of(b)
}

fn by_age(a: Str, b: Str) -> (Text, Text) {
  if a < b { (a, b) } else { (b, a) }
}

// Works out afresh the stories of these articles and of all that they're connected to.
fn regroup(edit state: State, starts: [Text]) {
  claim follows_links(state, starts)
  claim rejoins_chains(old state, state, starts)

  // Unrelated articles are never put in one story, whatever their corrections share.
  claim every set: Set<Text> {
    every id: Text {
      if stands_alone(old state, set)
          and (starts.has(id) or state.story_row(id) != (old state).story_row(id)) {
        state.story_row(id) is some(story) and set.has(story) == set.has(id)
      }
    }
  }

  // A separation holds afterward if it did before, or if it names one of these articles.
  claim every pair: (Text, Text) {
    if state.separations.row(pair) is not none
        and ((old state).keeps_apart(pair.0, pair.1)
          or (starts.has(pair.0) and starts.has(pair.1))) {
      state.keeps_apart(pair.0, pair.1)
    }
  }

  ids = find_family(state, starts)
  firsts = group_family(state, ids)
  for at, first in firsts {
    invariant every done in 0..at { state.story_row(ids[done]) == ids[firsts[done]] }
    invariant every id: Text {
      if not ids.has(id) { state.story_row(id) == (old state).story_row(id) }
    }

    place(edit state, ids[at], ids[first])
  }

  prove every a in 0..ids.size {
    every b in 0..ids.size {
      if is_linked(state, ids[a], ids[b]) and firsts[a] != firsts[b] {
        is_blocked(state, ids[a], ids[b])
      }
    }
  }
}

// Returns, for each of these articles, the position of the first one in its story.
fn group_family(state: State, ids: [Text]) -> List<Size> {
  proved require ids.all_distinct(id => id)
  claim result.size == ids.size and every first in result { first < ids.size }
  claim every a in 0..ids.size {
    every b in 0..ids.size {
      if state.separations.row((ids[a], ids[b])) is not none { result[a] != result[b] }
    }
  }

  claim every at in 0..ids.size {
    any first in 0..ids.size {
      ids[first] == state.original_row(ids[at]) and result[at] == result[first]
    }
  }

  // Only a separation between their stories keeps apart two articles that match or were joined.
  claim every a in 0..ids.size {
    every b in 0..ids.size {
      if is_linked(state, ids[a], ids[b]) and result[a] != result[b] {
        any x in 0..ids.size {
          any y in 0..ids.size {
            result[x] == result[a]
              and result[y] == result[b]
              and are_separated(state, ids[x], ids[y])
          }
        }
      }
    }
  }

  claim every set: Set<Text> {
    if stands_alone(state, set) {
      every at, first in result { set.has(ids[at]) == set.has(ids[first]) }
    }
  }

  positions = Map.of_pairs(List.filled_by(ids.size, at => (ids[at], Size(at))))
  grouping.group(
    originals_within(state, ids, positions),
    links_within(state, ids, positions),
    separations_within(state, ids, positions),
  )
}

fn originals_within(state: State, ids: [Text], positions: Map<Text, Size>) -> List<Size> {
  proved require every id, at in positions { ids.get(at) == id }
  claim result.size == ids.size
  claim every at, first in result { ids.get(first) == state.original_row(ids[at]) }

  ids.map(id => positions[state.original_of(id)])
}

// Joins come first, in the order that they were made. Of equal matches, the older articles' win.
fn links_within(state: State, ids: [Text], positions: Map<Text, Size>) -> List<Pair> {
  proved require every at, id in ids { positions.get(id) == at }
  proved require every id, at in positions { ids.get(at) == id }
  claim every a in 0..ids.size {
    every b in 0..ids.size {
      if is_linked(state, ids[a], ids[b]) {
        any pair in result { pair.a == a and pair.b == b }
      }
    }
  }

  claim every pair in result {
    pair.a < ids.size and pair.b < ids.size and is_linked(state, ids[pair.a], ids[pair.b])
  }

  named = joins_among(state, ids) + matches_among(state, ids)
  named.map(((a, b)) => Pair { a: positions[a], b: positions[b] })
}

fn joins_among(state: State, ids: [Text]) -> List<(Text, Text)> {
  claim every pair in result { state.joins.row(pair) is not none }
  claim every pair: (Text, Text) {
    if ids.has(pair.0) and state.joins.row(pair) is not none { result.has(pair) }
  }

  rows = ids.flat_map(id => state.joins_of(id))
  prove every pair: (Text, Text) {
    if ids.has(pair.0) and state.joins.row(pair) is not none {
      any row in rows { row.0 == pair }
    }
  }

  rows.sorted_by(((_, ruling)) => ruling.id[..]).map(((pair, _)) => pair)
}

// This leaves out any match between two corrections that an earlier release saved.
fn matches_among(state: State, ids: [Text]) -> List<(Text, Text)> {
  claim every pair in result { is_matched(state, pair.0, pair.1) }
  claim every pair: (Text, Text) {
    if ids.has(pair.0) and is_matched(state, pair.0, pair.1) { result.has(pair) }
  }

  rows = ids.flat_map(id => later_matches(state, id))
  prove every pair: (Text, Text) {
    if ids.has(pair.0) and state.matches.row(pair) is not none {
      any row in rows { row.0 == pair }
    }
  }

  rows
    .sorted_by(((_, found)) => -found.likeness)
    .map(((pair, _)) => pair)
    .filter(((a, b)) => may_match(state, a, b))
}

fn later_matches(state: State, id: Str) -> List<((Text, Text), Match)> {
  claim every row in result { state.matches.row(row.0) is not none }
  claim every pair: (Text, Text) {
    if pair.0 == id and state.matches.row(pair) is not none {
      any row in result { row.0 == pair }
    }
  }

  state.matches_of(id).filter((((older, _), _)) => older == id)
}

// Nothing can bring in an article from outside the family, so its separations don't matter.
fn separations_within(state: State, ids: [Text], positions: Map<Text, Size>) -> List<Pair> {
  proved require every at, id in ids { positions.get(id) == at }
  proved require every id, at in positions { ids.get(at) == id }
  claim every a in 0..ids.size {
    every b in 0..ids.size {
      if state.separations.row((ids[a], ids[b])) is not none {
        any pair in result { pair.a == a and pair.b == b }
      }
    }
  }

  claim every pair in result {
    pair.a < ids.size
      and pair.b < ids.size
      and state.separations.row((ids[pair.a], ids[pair.b])) is not none
  }

  named = ids.flat_map(id => state.separations_of(id))
  prove every a in ids {
    every b in ids {
      if state.separations.row((a, b)) is not none { named.has((a, b)) }
    }
  }

  named.filter_map(((a, b)) => { Pair { a: try positions.get(a), b: try positions.get(b) } })
}

fn place(edit state: State, id: Str, story: Str) {
  claim state.story_row(id) == story
  claim every other: Text {
    if other != id { state.story_row(other) == (old state).story_row(other) }
  }

  if state.story_of(id) == story { return }
  _ = state.placements.update(id, row => { row.story = story })

  (kept, merged) = by_age(state.placement(id).lineage, state.placement(story).lineage)
  if kept == merged { return }
  for relative in state.relatives_of(merged) {
    _ = state.placements.update(relative, row => { row.lineage = kept })
  }
}

// Returns these articles' stories, and all that matches, joins or corrections lead to from there,
// oldest first.
fn find_family(state: State, starts: [Text]) -> List<Text> {
  claim result.all_distinct(id => id)
  claim every id in starts { result.has(id) }

  // No article outside the family is in a story that's named after one inside it.
  claim every id: Text {
    if state.story_row(id) is some(story) and result.has(story) { result.has(id) }
  }

  claim every pair: (Text, Text) {
    if is_linked(state, pair.0, pair.1) { result.has(pair.0) == result.has(pair.1) }
  }

  claim every id: Text { result.has(id) == result.has(state.original_row(id)) }

  var found = Set.of(starts + starts.map(id => state.story_of(id))), done = 0
  while done < found.size {
    invariant 0 <= done <= found.size
    invariant every id in starts { found.has(id) }
    invariant every at in 0..done {
      every id: Text {
        if state.story_row(id) == found.key_at(at) { found.has(id) }
      }
    }

    invariant every at in 0..done {
      every pair: (Text, Text) {
        if is_linked(state, pair.0, pair.1)
            and (pair.0 == found.key_at(at) or pair.1 == found.key_at(at)) {
          found.has(pair.0) and found.has(pair.1)
        }
      }
    }

    invariant every at in 0..done {
      found.has(state.original_row(found.key_at(at))) and every id: Text {
        if state.original_row(id) == found.key_at(at) { found.has(id) }
      }
    }

    id = copy found.key_at(done)
    done += 1
    found.extend(state.versions_of(id))
    found.extend(linked_with(state, id))
    found.extend([state.original_of(id)] + state.corrections_of(id))
  }

  found.keys().sorted()
}

// Returns both articles of each match and join that this one is in.
fn linked_with(state: State, id: Str) -> List<Text> {
  claim every pair: (Text, Text) {
    if is_linked(state, pair.0, pair.1) and (pair.0 == id or pair.1 == id) {
      result.has(pair.0) and result.has(pair.1)
    }
  }

  pairs =
    state.matches_of(id).map(((pair, _)) => pair) + state.joins_of(id).map(((pair, _)) => pair)

  pairs.map(((a, _)) => a) + pairs.map(((_, b)) => b)
}
