// Finds the lines at the top of an article that each title may write for itself, such as a byline.
import unicode
import ./wording { is_closer, is_stop, Paragraph }

const max_lines = 3
const max_words = 12

// Returns how many top lines an article begins with. `paragraphs` is the wording of `texts`.
pub fn count(texts: [Text], paragraphs: [Paragraph]) -> Size {
  require texts.size == paragraphs.size
  claim result <= 3 and (result == 0 or result < paragraphs.size)

  // It finds every top line, and nothing else.
  claim every at in 0..texts.size { (at < result) == is_top_line(texts, paragraphs, at) }
  claim result == plain_count(texts, paragraphs)

  var found: Size = 0
  while found < min(max_lines, texts.size - 1)
      and paragraphs[found].words().size <= max_words
      and not ends_as_a_sentence(texts[found]) {
    found += 1
  }

  found
}

pub spec fn plain_count(texts: [Text], paragraphs: [Paragraph]) -> Size {
  claim result <= paragraphs.size

  for at in 0..3 {
    if not is_top_line(texts, paragraphs, at) { return at }
  }

  3
}

// A top line is among the first three paragraphs, isn't the last, and has only top lines above it.
spec fn is_top_line(texts: [Text], paragraphs: [Paragraph], at: Int) -> Bool {
  at < 3 and at < min(texts.size, paragraphs.size) - 1 and every line in 0..=at {
    paragraphs[line].sentences.flat_map(sentence => sentence).size <= 12
      and texts[line].size <= Size.max_items()
      and not ends_as_a_sentence(texts[line])
  }
}

// French has a space before a closing quote.
fn ends_as_a_sentence(text: Str) -> Bool {
  (unclosed, _) = unicode.split_suffix_where(text, char => is_closer(char) or char.is_space())
  unclosed.chars.last() is some(last) and is_stop(last)
}
