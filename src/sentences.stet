// Takes a sentence out of its article, along with what's needed to judge whether it has been read.
import ./wording { negation_reach, Paragraph, Word }

// `before` has the two words that come before it in its article, if there are that many.
pub data Sentence { words: List<Word>, before: List<Word> }

// Returns a sentence of the paragraph at position `at`.
pub fn sentence_at(paragraphs: [Paragraph], at: Size, number: Size) -> Sentence {
  claim result == plain_sentence(paragraphs, at, number)

  sentences = paragraphs[at].sentences
  var before = last_words(sentences[..number], [])
  for above in reverse paragraphs[..at] {
    if before.size == negation_reach { break }
    before = last_words(above.sentences, before)
  }

  Sentence { words: sentences[number], before }
}

pub spec fn plain_sentence(paragraphs: [Paragraph], at: Int, number: Int) -> Sentence {
  require 0 <= at < paragraphs.size and 0 <= number < paragraphs[at].sentences.size

  earlier = all_sentences(paragraphs[..at]) + paragraphs[at].sentences[..number]
  Sentence { words: paragraphs[at].sentences[number], before: last_two(all_words(earlier)) }
}

pub spec fn all_sentences(paragraphs: [Paragraph]) -> [List<Word>] {
  paragraphs.flat_map(paragraph => paragraph.sentences)
}

pub spec fn all_words(sentences: [List<Word>]) -> [Word] { sentences.flat_map(whole => whole) }

pub spec fn last_two(words: [Word]) -> [Word] { words[max(words.size - 2, 0)..] }

// Returns the last two words of these sentences and `after`.
fn last_words(sentences: [List<Word>], after: [Word]) -> List<Word> {
  var found = after.list()
  for sentence in reverse sentences {
    if found.size == negation_reach { break }
    found = sentence.last_items(negation_reach - found.size) + found
  }

  found
}
