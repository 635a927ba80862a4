// Says whether a sentence only repeats or trims what a story had before one of its versions. That
// includes the versions that are withdrawn, and those in every title.
import ./sentences { Sentence }
import ./state { State }
import ./trims { is_repeat_or_trim_but_for_tails }
import ./wording { Word }

// Both are oldest first. `since` has each different sentence, and the first version to have it.
pub type History { versions: List<Text>, since: Map<List<Word>, Text> }

// This takes in the versions that are older than the article `end`.
pub fn History.new(state: State, story: Str, end: Str) -> History {
  versions = state.versions_of(story).filter(id => id < end)
  var since = Map<List<Word>, Text>()
  for id in versions {
    for paragraph in state.wording_of(id) {
      for whole in paragraph.sentences {
        if not whole.is_empty() and not since.has(whole) { since[whole] = id }
      }
    }
  }

  History { versions, since }
}

pub fn History.had_before(self, state: State, sentence: Sentence, article: Str) -> Bool {
  tails = @since.filter_map((whole, id) => if id < article and sentence.has_tail(whole) {
    whole.list()
  } else {
    none
  })

  head = sentence.head(tails, state)
  @could_have(head.words, article) and @versions.any(id => {
    if id >= article { return false }
    state.wordings.read(
      id,
      wording => is_repeat_or_trim_but_for_tails(sentence, head, wording.paragraphs),
    ) else panic("every article has a wording")
  })
}

// Quickly rules out most new wordings, which spares a search of every version of a live blog. Old
// words are all from one sentence, or else run on from the end of one into another.
fn History.could_have(self, words: [Word], article: Str) -> Bool {
  @any_before(article, whole => {
    words.all(word => whole.has(word)) or any at in 0..whole.size {
      words.starts_with(whole[at..]) and @could_start(words[whole.size - at..], article)
    }
  })
}

fn History.could_start(self, words: [Word], article: Str) -> Bool {
  @any_before(article, whole => whole.starts_with(words) or words.starts_with(whole))
}

fn History.any_before(self, article: Str, is_wanted: fn([Word]) -> Bool) -> Bool {
  @since.any((whole, id) => id < article and is_wanted(whole))
}
