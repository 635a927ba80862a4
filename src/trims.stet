// Says what it is for a sentence to have been read already, for the claims in novelty.stet and
// cards.stet. It describes what a sub-editor may do to a paragraph, and not how to detect that.
import ./wording { is_negation, Paragraph, Word }

// Which of a paragraph's sentences a word is in, and where.
pub data Spot { sentence: Size, word: Size }

// Whether the sentence is what a trim, a split or a merge could make of the article.
pub spec fn is_read_among(sentence: [Word], paragraphs: [Paragraph]) -> Bool {
  sentence.is_empty()
    or is_verbatim(sentence, paragraphs.flat_map(paragraph => paragraph.sentences))
    or (sentence.size >= 5 and any paragraph in paragraphs {
      any kept: List<Spot> { is_trim(sentence, paragraph, kept) }
    })
}

// Whether these words are in a row, wherever sentences and paragraphs end, and leave out no "not"
// that covers them. Merging a paragraph that has no full stop runs two sentences together.
pub spec fn is_verbatim(sentence: [Word], sentences: [List<Word>]) -> Bool {
  any number in 0..sentences.size {
    any word in 0..sentences[number].size { is_verbatim_from(sentence, sentences, number, word) }
  }
}

pub spec fn is_verbatim_from(
  sentence: [Word],
  sentences: [List<Word>],
  number: Int,
  word: Int,
) -> Bool {
  require 0 <= number < sentences.size and word >= 0

  words = sentences.flat_map(whole => whole)
  start = sentences[..number].sum(whole => whole.size) + word
  start + sentence.size <= words.size
    and words[start..start + sentence.size] == sentence
    and every at, before in sentences[number] {
      if word - 2 <= at < word { not is_negation(before) }
    }
}

// Whether the sentence is what's left of the paragraph when all but the words at `kept` are cut.
pub spec fn is_trim(sentence: [Word], paragraph: Paragraph, kept: [Spot]) -> Bool {
  kept.size == sentence.size and is_in_order(kept) and every at, spot in kept {
    spot.sentence < paragraph.sentences.size
      and spot.word < paragraph.sentences[spot.sentence].size
      and paragraph.sentences[spot.sentence][spot.word] == sentence[at]
      and keeps_negations(paragraph.sentences[spot.sentence], spot, kept)
  }
}

spec fn is_in_order(spots: [Spot]) -> Bool {
  every later in 0..spots.size {
    every earlier in 0..later {
      spots[earlier].sentence < spots[later].sentence
        or (spots[earlier].sentence == spots[later].sentence
          and spots[earlier].word < spots[later].word)
    }
  }
}

// Whether any "not" among the two words before this one is kept too.
spec fn keeps_negations(whole: [Word], spot: Spot, kept: [Spot]) -> Bool {
  every at, word in whole {
    if spot.word - 2 <= at < spot.word and is_negation(word) {
      any other in kept { other.sentence == spot.sentence and other.word == at }
    }
  }
}
