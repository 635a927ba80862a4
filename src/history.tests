import ./archives { archive }
import ./sentences { sentence_at }

// So few words are often repeated, across breaks and just after a "not".
const pieces: List<Text> = ["not", "boats", "leave", "boats.", "leave.", "B."]

type Piece = Int where 0 <= it < 6

test "the shortcut loses no sentence that an earlier version has" (versions: [[Piece; 16]; 2]) {
  state = archive(versions.list().map(version => [version.map(at => pieces[at]).join(" ")].list()))
  (history, later) = (History(state, "a", "b"), state.wording_of("b"))
  for number in 0..later[0].sentences.size {
    sentence = sentence_at(later, 0, number)
    head = sentence.head(sentence.tails_in(state.wording_of("a")), state)
    expect history.had_before(state, sentence, "b")
      == is_repeat_or_trim_but_for_tails(sentence, head, state.wording_of("a"))
    expect not history.had_before(state, sentence, "a")
  }
}
