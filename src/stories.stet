// Keeps each stored article in the right story.
import ./grouping { Pair }
import ./matching { Probe }
import ./state { Article, Body, Match, Placement, Ruling, State, Wording }
import ./top_lines
import ./wording { anchors_of, Paragraph }

pub fn add_article(edit state: State, id: Str, take article: Article, take body: Body) {
  state.wordings.insert(id, Wording { paragraphs: body.paragraphs.map(text => Paragraph(text)) })
  state.articles.insert(id, article)
  state.bodies.insert(id, body)
  state.placements.insert(id, Placement { story: id, lineage: id })
  rematch(edit state, [id])
}

// Compares these articles with the archive, and regroups them by what they match now.
pub fn rematch(edit state: State, ids: [Text]) {
  for id in ids {
    found = find_matches(state, id)
    for ((a, b), _) in state.matches_of(id) {
      if not found.has(a) and not found.has(b) { state.matches.remove((a, b)) }
    }

    for other, likeness in found { state.matches.put(by_age(id, other), Match { likeness }) }
  }

  regroup(edit state, ids)
}

// Returns each article that matches this one, and their likeness.
fn find_matches(state: State, id: Str) -> Map<Text, Int> {
  paragraphs = state.wording_of(id)
  probe =
    Probe(paragraphs, count_top_lines(state, id, paragraphs), run => state.is_boilerplate(run))
  anchors = anchors_of(paragraphs)
  var candidates = state.holders(anchors.filter(run => probe.whole.runs.has(run)))
  for ((a, b), _) in state.matches_of(id) { candidates.extend([a, b]) }
  candidates.swap_remove(id)

  var found = Map<Text, Int>()
  for other in candidates {
    theirs = state.wording_of(other)
    their_top_lines = count_top_lines(state, other, theirs)
    if probe.compare(theirs, their_top_lines, run => state.is_boilerplate(run)) is some(likeness) {
      found[other] = likeness
    }
  }

  found
}

// A wording has no punctuation, so this needs the article's text too.
fn count_top_lines(state: State, id: Str, wording: [Paragraph]) -> Size {
  state.bodies.read(id, body => top_lines.count(body.paragraphs, wording))
    else panic("every article has a body")
}

// The two needn't be in one story yet. Each other version goes with the one that it's most like.
pub fn separate(edit state: State, a: Str, b: Str, take ruling: Ruling) {
  require a != b

  if state.separations.has(by_age(a, b)) { return }
  state.separations.insert(by_age(a, b), ruling)
  regroup(edit state, [a, b])
}

// Returns false if the two can't be joined without undoing a separation or an earlier join. The
// caller then has to discard the change.
pub fn join(edit state: State, a: Str, b: Str, take ruling: Ruling) -> Bool {
  require a != b

  if not state.joins.has(by_age(a, b)) { state.joins.insert(by_age(a, b), ruling) }
  regroup(edit state, [a, b])
  state.story_of(a) == state.story_of(b)
}

fn by_age(a: Str, b: Str) -> (Text, Text) {
  if a < b { (a, b) } else { (b, a) }
}

// Works out afresh the stories of these articles and of all that they're connected to.
fn regroup(edit state: State, starts: [Text]) {
  // A separation holds afterward if it did before, or if it names one of these articles.
  claim every pair: (Text, Text) {
    if state.separations.row(pair) is not none
        and ((old state).keeps_apart(pair.0, pair.1)
          or (starts.has(pair.0) and starts.has(pair.1))) {
      state.keeps_apart(pair.0, pair.1)
    }
  }

  ids = find_family(state, starts)
  firsts = group_family(state, ids)
  for at, first in firsts {
    invariant every done in 0..at { state.story_row(ids[done]) == ids[firsts[done]] }
    invariant every id: Text {
      if not ids.has(id) { state.story_row(id) == (old state).story_row(id) }
    }

    place(edit state, ids[at], ids[first])
  }
}

// Returns, for each of these articles, the position of the first one in its story.
fn group_family(state: State, ids: [Text]) -> List<Size> {
  proved require ids.all_distinct(id => id)
  claim result.size == ids.size and every first in result { first < ids.size }
  claim every a in 0..ids.size {
    every b in 0..ids.size {
      if state.separations.row((ids[a], ids[b])) is not none { result[a] != result[b] }
    }
  }

  positions = Map.of_pairs(List.filled_by(ids.size, at => (ids[at], Size(at))))
  prove every at, id in ids { positions.get(id) == at }

  // Joins come first, in the order that they were made. Of equal matches, the older articles' win.
  joins = ids.flat_map(id => state.joins_of(id)).sorted_by(((_, ruling)) => ruling.id[..])
  matches = ids
    .flat_map(id => state.matches_of(id).filter((((older, _), _)) => older == id))
    .sorted_by(((_, found)) => -found.likeness)
  links = (joins.map(((pair, _)) => pair) + matches.map(((pair, _)) => pair)).map(((a, b)) => Pair {
    a: positions[a],
    b: positions[b],
  })

  grouping.group(ids.size, links, separations_within(state, ids, positions))
}

// Nothing can bring in an article from outside the family, so its separations don't matter.
fn separations_within(state: State, ids: [Text], positions: Map<Text, Size>) -> List<Pair> {
  proved require every at, id in ids { positions.get(id) == at }
  claim every a in 0..ids.size {
    every b in 0..ids.size {
      if state.separations.row((ids[a], ids[b])) is not none {
        any pair in result { pair.a == a and pair.b == b }
      }
    }
  }

  named = ids.flat_map(id => state.separations_of(id))
  prove every a in ids {
    every b in ids {
      if state.separations.row((a, b)) is not none { named.has((a, b)) }
    }
  }

  named.filter_map(((a, b)) => { Pair { a: try positions.get(a), b: try positions.get(b) } })
}

fn place(edit state: State, id: Str, story: Str) {
  claim state.story_row(id) == story
  claim every other: Text {
    if other != id { state.story_row(other) == (old state).story_row(other) }
  }

  if state.story_of(id) == story { return }
  _ = state.placements.update(id, row => { row.story = story })

  (kept, merged) = by_age(state.placement(id).lineage, state.placement(story).lineage)
  if kept == merged { return }
  for relative in state.relatives_of(merged) {
    _ = state.placements.update(relative, row => { row.lineage = kept })
  }
}

// Returns these articles' stories, and all that matches or joins lead to from there, oldest first.
fn find_family(state: State, starts: [Text]) -> List<Text> {
  claim result.all_distinct(id => id)
  claim every id in starts { result.has(id) }

  // No article outside the family is in a story that's named after one inside it.
  claim every id: Text {
    if state.story_row(id) is some(story) and result.has(story) { result.has(id) }
  }

  var found = Set.of(starts + starts.map(id => state.story_of(id))), done = 0
  while done < found.size {
    invariant 0 <= done <= found.size
    invariant every id in starts { found.has(id) }
    invariant every at in 0..done {
      every id: Text {
        if state.story_row(id) == found.key_at(at) { found.has(id) }
      }
    }

    id = copy found.key_at(done)
    done += 1
    found.extend(state.versions_of(id))
    for ((a, b), _) in state.matches_of(id) { found.extend([a, b]) }
    for ((a, b), _) in state.joins_of(id) { found.extend([a, b]) }
  }

  found.keys().sorted()
}
