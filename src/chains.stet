// Compares a correction with the articles before it in its chain.
import ./cards { Card }
import ./novelty { OldSentence }
import ./state { State }
import ./wording { Paragraph }

// Returns those of a new correction's sentences that the chain from `original` already has.
pub fn old_sentences(state: State, original: Str, paragraphs: [Paragraph]) -> List<OldSentence> {
  var wanted = Set.of(paragraphs.flat_map(paragraph => paragraph.sentences))
  var found = List<OldSentence>()
  for id in [original] + state.corrections_of(original) {
    for paragraph in state.wording_of(id) {
      for words in paragraph.sentences {
        if wanted.swap_remove(words) { found.push(OldSentence { words, since: id }) }
      }
    }
  }

  found
}

// Returns the card for the newest correction that's owed to someone who has read `seen`.
// `available` is oldest first.
pub fn owed_card(state: State, available: [Text], seen: [Text]) -> Card? {
  if not available.any(id => corrects_any(state, id, seen)) { return none }

  // A wording has no case or punctuation, and a correction may be to nothing else.
  read = Set.of(seen.flat_map(id => state.text_of(id)))
  for at, id in reverse available {
    if not corrects_any(state, id, seen) { continue }
    paragraphs = positions_outside(state.text_of(id), read)
    if not paragraphs.is_empty() { return Card { version: at, paragraphs } }
  }

  none
}

// Whether one of these articles comes before this one in its chain.
fn corrects_any(state: State, id: Str, articles: [Text]) -> Bool {
  original = state.original_of(id)
  original != id and articles.any(other => other < id and state.original_of(other) == original)
}

fn positions_outside(paragraphs: [Text], read: Set<Text>) -> List<Size> {
  List.filled_by(paragraphs.size, at => Size(at)).filter(at => not read.has(paragraphs[at]))
}
