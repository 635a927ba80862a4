// Keeps each stored article in the right story.
import ./grouping { Pair }
import ./matching { Fingerprint }
import ./state { Article, Body, Placement, State, Wording }
import ./wording { Paragraph, Run }

// A stock phrase can be in much of the archive, so only its newest holders are compared. A real
// match shares many anchors, and is found by the rarer ones.
const max_holders = 100

pub fn add_article(edit state: State, id: Str, take article: Article, take body: Body) {
  state.wordings.insert(id, Wording { paragraphs: body.paragraphs.map(text => Paragraph(text)) })
  state.articles.insert(id, article)
  state.bodies.insert(id, body)
  state.placements.insert(id, Placement { story: id })
  regroup(edit state, [id])
}

// Works out afresh the stories of these articles and of all that they're connected to. Matches
// aren't saved, so none can outlast the reason for it.
fn regroup(edit state: State, starts: [Text]) {
  Family { ids, matches } = find_family(state, starts)
  positions = Map.of_pairs(List.filled_by(ids.size, at => (ids[at], Size(at))))

  // Between equally good matches, the older articles win.
  links = matches
    .sorted_by(found => (-found.likeness, found.older[..], found.newer[..]))
    .map(found => Pair { a: positions[found.older], b: positions[found.newer] })

  for at, first in grouping.group(ids.size, links, []) {
    if state.story_of(ids[at]) != ids[first] {
      state.placements.put(ids[at], Placement { story: ids[first] })
    }
  }
}

data Match { older: Text, newer: Text, likeness: Int }

// Articles, oldest first, along with every article that shares a story with one or matches one.
data Family { ids: List<Text>, matches: List<Match> }

fn find_family(state: State, starts: [Text]) -> Family {
  var found = Set.of(starts), matches = List<Match>(), done = 0
  var prints = Map<Text, Fingerprint>(), compared = Set<(Text, Text)>()
  while done < found.size {
    id = copy found.key_at(done)
    done += 1
    found.extend(state.versions_of(state.story_of(id)))

    _ = prints.get_or_insert_by(id, () => fingerprint(state, id))
    anchors = state.wording_of(id).flat_map(paragraph => paragraph.anchors())
    for other in holders(state, anchors.filter(run => prints[id].runs.has(run))) {
      (older, newer) = if id < other { (id, other) } else { (other, id) }
      if other == id or not compared.add((older, newer)) { continue }

      _ = prints.get_or_insert_by(other, () => fingerprint(state, other))
      if matching.is_match(prints[id], prints[other]) {
        matches.push(Match { older, newer, likeness: matching.likeness(prints[id], prints[other]) })
        found.add(other)
      }
    }
  }

  Family { ids: found.keys().sorted(), matches }
}

fn fingerprint(state: State, id: Str) -> Fingerprint {
  Fingerprint(state.wording_of(id), _ => false)
}

// Returns the articles that have any of these anchors.
fn holders(state: State, anchors: [Run]) -> Set<Text> {
  var found = Set<Text>()
  for anchor in anchors {
    having = state.wordings.all_with_key(it => it.anchor, anchor)
    found.extend(having.reversed().limit(max_holders).keys())
  }

  found
}
