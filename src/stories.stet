// Keeps each stored article in the right story.
import ./grouping { Pair }
import ./matching { Fingerprint }
import ./state { Article, Body, Placement, Ruling, State, Wording }
import ./wording { Paragraph }

pub fn add_article(edit state: State, id: Str, take article: Article, take body: Body) {
  state.wordings.insert(id, Wording { paragraphs: body.paragraphs.map(text => Paragraph(text)) })
  state.articles.insert(id, article)
  state.bodies.insert(id, body)
  state.placements.insert(id, Placement { story: id, lineage: id })
  regroup(edit state, [id])
}

// The two needn't be in one story yet. Each other version goes with the one that it's most like.
pub fn separate(edit state: State, a: Str, b: Str, take ruling: Ruling) {
  require a != b

  if state.separations.has(by_age(a, b)) { return }
  state.separations.insert(by_age(a, b), ruling)
  regroup(edit state, [a, b])
}

// Returns false if the two can't be joined without undoing a separation or an earlier join. The
// caller then has to discard the change.
pub fn join(edit state: State, a: Str, b: Str, take ruling: Ruling) -> Bool {
  require a != b

  if not state.joins.has(by_age(a, b)) { state.joins.insert(by_age(a, b), ruling) }
  regroup(edit state, [a, b])
  state.story_of(a) == state.story_of(b)
}

fn by_age(a: Str, b: Str) -> (Text, Text) {
  if a < b { (a, b) } else { (b, a) }
}

// Works out afresh the stories of these articles and of all that they're connected to. Matches
// aren't saved, so none can outlast the reason for it.
pub fn regroup(edit state: State, starts: [Text]) {
  Family { ids, matches } = find_family(state, starts)
  positions = Map.of_pairs(List.filled_by(ids.size, at => (ids[at], Size(at))))

  // Joins come first, in the order that they were made. Of equal matches, the older articles' win.
  joins = ids.flat_map(id => state.joins_of(id)).sorted_by(((_, ruling)) => ruling.id[..])
  best_first = matches.sorted_by(found => (-found.likeness, found.older[..], found.newer[..]))
  links = joins.map((((a, b), _)) => Pair { a: positions[a], b: positions[b] })
    + best_first.map(found => Pair { a: positions[found.older], b: positions[found.newer] })

  // Nothing can bring in an article from outside the family, so its separations don't matter.
  separated = ids
    .flat_map(id => state.separations_of(id))
    .filter_map(((a, b)) => { Pair { a: try positions.get(a), b: try positions.get(b) } })

  for at, first in grouping.group(ids.size, links, separated) {
    place(edit state, ids[at], ids[first])
  }
}

fn place(edit state: State, id: Str, story: Str) {
  if state.story_of(id) == story { return }
  _ = state.placements.update(id, row => { row.story = story })

  (kept, merged) = by_age(state.placement(id).lineage, state.placement(story).lineage)
  if kept == merged { return }
  for relative in state.relatives_of(merged) {
    _ = state.placements.update(relative, row => { row.lineage = kept })
  }
}

data Match { older: Text, newer: Text, likeness: Int }

// Articles, oldest first, and every article that matches, is joined to or shares a story with one.
data Family { ids: List<Text>, matches: List<Match> }

fn find_family(state: State, starts: [Text]) -> Family {
  var found = Set.of(starts), matches = List<Match>(), done = 0
  var prints = Map<Text, Fingerprint>(), compared = Set<(Text, Text)>()
  while done < found.size {
    id = copy found.key_at(done)
    done += 1
    found.extend(state.versions_of(state.story_of(id)))
    for ((a, b), _) in state.joins_of(id) { found.extend([a, b]) }

    _ = prints.get_or_insert_by(id, () => fingerprint(state, id))
    anchors = state.wording_of(id).flat_map(paragraph => paragraph.anchors())
    for other in state.holders(anchors.filter(run => prints[id].runs.has(run))) {
      (older, newer) = by_age(id, other)
      if other == id or not compared.add((older, newer)) { continue }

      _ = prints.get_or_insert_by(other, () => fingerprint(state, other))
      if matching.is_match(prints[id], prints[other]) {
        matches.push(Match { older, newer, likeness: matching.likeness(prints[id], prints[other]) })
        found.add(other)
      }
    }
  }

  Family { ids: found.keys().sorted(), matches }
}

fn fingerprint(state: State, id: Str) -> Fingerprint {
  Fingerprint(state.wording_of(id), run => state.is_boilerplate(run))
}
