// Compares a correction with the articles before it in its chain.
import ./cards { Choice }
import ./feed_rules { follows_any, is_changed, is_owed_after }
import ./state { State }
import ./versions { OldSentence }
import ./wording { Paragraph, Run }

// Returns those of a new correction's sentences that the chain from `original` already has.
pub fn old_sentences(state: State, original: Str, paragraphs: [Paragraph]) -> List<OldSentence> {
  var wanted = Set.of(paragraphs.flat_map(paragraph => paragraph.sentences))
  var found = List<OldSentence>()
  for id in [original] + state.corrections_of(original) {
    for paragraph in state.wording_of(id) {
      for words in paragraph.sentences {
        if wanted.swap_remove(words) { found.push(OldSentence { words, since: id }) }
      }
    }
  }

  found
}

// Chooses the newest correction that's owed to someone who has read `seen`.
// `available` is oldest first.
pub fn choose_owed(state: State, available: [Text], seen: [Text]) -> Choice? {
  claim every at, id in available {
    if is_owed_after(state, id, other => seen.has(other)) {
      result is some(choice) and at <= choice.version
    }
  }

  claim if result is some(choice) {
    choice.version < available.size
      and is_owed_after(state, available[choice.version], other => seen.has(other))
      and every position: Int {
        choice.positions.any(shown => shown == position)
          == is_changed(state, available[choice.version], position, other => seen.has(other))
      }
  }

  if not available.any(id => corrects_any(state, id, seen)) { return none }

  read = paragraphs_in(state, seen)
  for at, id in reverse available {
    if not corrects_any(state, id, seen) { continue }
    positions = positions_outside(state, id, read)
    prove every position: Int {
      positions.any(shown => shown == position)
        == is_changed(state, id, position, other => seen.has(other))
    }

    if not positions.is_empty() {
      prove is_changed(state, id, positions[0], other => seen.has(other))
      return Choice { version: at, positions }
    }
  }

  none
}

// Whether one of these articles comes before this one in its chain.
fn corrects_any(state: State, id: Str, articles: [Text]) -> Bool {
  claim result == follows_any(state, id, other => articles.has(other))

  original = state.corrections.read(id, correction => correction.original) else return false
  articles.any(other => other < id and state.original_of(other) == original)
}

// This uses the text, since a correction may change only case or punctuation, which a wording
// lacks.
fn paragraphs_in(state: State, articles: [Text]) -> Set<Text> {
  claim every text: Text {
    result.has(text) == any id in articles {
      state.bodies.row(id) is some(body) and body.paragraphs.any(each => each == text)
    }
  }

  var found = Set<Text>()
  for id in articles { found.extend(state.text_of(id)) }
  found
}

fn positions_outside(state: State, id: Str, read: Set<Text>) -> List<Size> {
  claim state.bodies.row(id) is some(body) and every position: Int {
    result.any(shown => shown == position)
      == (body.paragraphs.get(position) is some(text) and not read.has(text))
  }

  var found = List<Size>()
  for at, text in state.text_of(id) {
    if not read.has(text) { found.push(at) }
  }

  found
}

data Contents { paragraphs: Set<Text>, runs: Set<Run> }

fn contents_of(state: State, id: Str) -> Contents {
  Contents {
    paragraphs: Set.of(state.text_of(id)),
    runs: Set.of(state.wording_of(id).flat_map(paragraph => paragraph.runs())),
  }
}

fn Contents.without(self, other: Contents) -> Contents {
  Contents {
    paragraphs: @paragraphs.difference(other.paragraphs),
    runs: @runs.difference(other.runs),
  }
}

fn Contents.overlaps(self, other: Contents) -> Bool {
  @paragraphs.any(text => other.paragraphs.has(text)) or @runs.any(run => other.runs.has(run))
}

// Returns, for each correction among a story's versions, those that aren't withdrawn and have
// something that it took out.
pub fn still_in(state: State, versions: [Text]) -> Map<Text, List<Text>> {
  var found = Map<Text, List<Text>>(), taken_out = Map<Text, Contents>()
  for id in versions {
    source = state.source_of(id) else continue
    taken_out[id] = contents_of(state, source).without(contents_of(state, id))
    found[id] = []
  }

  if taken_out.is_empty() { return found }
  for id in versions.filter(each => not state.is_withdrawn(each)) {
    contents = contents_of(state, id)
    for correction, lost in taken_out {
      if lost.overlaps(contents) { found[correction].push(id) }
    }
  }

  found
}
