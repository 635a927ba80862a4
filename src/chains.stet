// Compares a correction with the articles before it in its chain.
import ./cards { Card }
import ./novelty { OldSentence }
import ./state { State }
import ./wording { Paragraph, Run }

// Returns those of a new correction's sentences that the chain from `original` already has.
pub fn old_sentences(state: State, original: Str, paragraphs: [Paragraph]) -> List<OldSentence> {
  var wanted = Set.of(paragraphs.flat_map(paragraph => paragraph.sentences))
  var found = List<OldSentence>()
  for id in [original] + state.corrections_of(original) {
    for paragraph in state.wording_of(id) {
      for words in paragraph.sentences {
        if wanted.swap_remove(words) { found.push(OldSentence { words, since: id }) }
      }
    }
  }

  found
}

// Returns the card for the newest correction that's owed to someone who has read `seen`.
// `available` is oldest first.
pub fn owed_card(state: State, available: [Text], seen: [Text]) -> Card? {
  if not available.any(id => corrects_any(state, id, seen)) { return none }

  // A wording has no case or punctuation, and a correction may be to nothing else.
  read = Set.of(seen.flat_map(id => state.text_of(id)))
  for at, id in reverse available {
    if not corrects_any(state, id, seen) { continue }
    paragraphs = positions_outside(state.text_of(id), read)
    if not paragraphs.is_empty() { return Card { version: at, paragraphs } }
  }

  none
}

// Whether one of these articles comes before this one in its chain.
fn corrects_any(state: State, id: Str, articles: [Text]) -> Bool {
  original = state.original_of(id)
  original != id and articles.any(other => other < id and state.original_of(other) == original)
}

fn positions_outside(paragraphs: [Text], read: Set<Text>) -> List<Size> {
  List.filled_by(paragraphs.size, at => Size(at)).filter(at => not read.has(paragraphs[at]))
}

data Contents { paragraphs: Set<Text>, runs: Set<Run> }

fn contents_of(state: State, id: Str) -> Contents {
  Contents {
    paragraphs: Set.of(state.text_of(id)),
    runs: Set.of(state.wording_of(id).flat_map(paragraph => paragraph.runs())),
  }
}

fn Contents.without(self, other: Contents) -> Contents {
  Contents {
    paragraphs: @paragraphs.difference(other.paragraphs),
    runs: @runs.difference(other.runs),
  }
}

fn Contents.overlaps(self, other: Contents) -> Bool {
  @paragraphs.any(text => other.paragraphs.has(text)) or @runs.any(run => other.runs.has(run))
}

// Returns, for each correction among a story's versions, those that aren't withdrawn and have
// something that it took out.
pub fn still_in(state: State, versions: [Text]) -> Map<Text, List<Text>> {
  var found = Map<Text, List<Text>>(), taken_out = Map<Text, Contents>()
  for id in versions {
    source = state.source_of(id) else continue
    taken_out[id] = contents_of(state, source).without(contents_of(state, id))
    found[id] = []
  }

  if taken_out.is_empty() { return found }
  for id in versions.filter(each => not state.is_withdrawn(each)) {
    contents = contents_of(state, id)
    for correction, lost in taken_out {
      if lost.overlaps(contents) { found[correction].push(id) }
    }
  }

  found
}
