// An article in the form that it's compared with the rest of its story in.
import ./wording { Paragraph, Word }

// A sentence that a correction carries over. `since` is the first article in its chain to have it.
pub data OldSentence { words: List<Word>, since: Text }

// A later version has a greater id. The first `top_lines` of its paragraphs are top lines.
pub data Version {
  id: Text,
  title: Text,
  paragraphs: List<Paragraph>,
  top_lines: Size,
  old_sentences: List<OldSentence> = [],
}

// Returns the id of the article that one of this version's sentences is as old as.
pub fn Version.first_to_have(self, sentence: [Word]) -> Str {
  if @old_sentences.first_where(each => each.words == sentence) is some(found) {
    return found.since
  }

  @id
}
