// Says what it is for a sentence to have been read already, for the claims in novelty.stet and
// cards.stet. It describes what a sub-editor may do to a paragraph, and not how to detect that.
import ./wording { is_negation, Paragraph, Word }

// Which of a paragraph's sentences a word is in, and where.
pub data Spot { sentence: Size, word: Size }

// Whether the sentence is what a trim, a split or a merge could make of the article.
pub spec fn is_read_among(sentence: [Word], paragraphs: [Paragraph]) -> Bool {
  is_verbatim(sentence, paragraphs.flat_map(paragraph => paragraph.sentences))
    or any paragraph in paragraphs { is_read_in(sentence, paragraph) }
}

// Whether these words are in a row, wherever sentences and paragraphs end, and leave out no "not"
// that covers them. Merging a paragraph that has no full stop runs two sentences together.
pub spec fn is_verbatim(sentence: [Word], sentences: [List<Word>]) -> Bool {
  any number in 0..sentences.size {
    any word in 0..sentences[number].size { is_verbatim_from(sentence, sentences, number, word) }
  }
}

pub spec fn is_verbatim_from(
  sentence: [Word],
  sentences: [List<Word>],
  number: Int,
  word: Int,
) -> Bool {
  require 0 <= number < sentences.size and word >= 0

  words = sentences.flat_map(whole => whole)
  start = sentences[..number].sum(whole => whole.size) + word
  start + sentence.size <= words.size
    and words[start..start + sentence.size] == sentence
    and every at, before in sentences[number] {
      if word - 2 <= at < word { not is_negation(before) }
    }
}

pub spec fn is_read_in(sentence: [Word], paragraph: Paragraph) -> Bool {
  paragraph.sentences.has(sentence) or any kept: List<Spot> {
    is_trim(sentence, paragraph, kept) and (kept.size >= 5 or is_unbroken(kept))
  }
}

// Whether the sentence is what's left of the paragraph when all but the words at `kept` are cut.
pub spec fn is_trim(sentence: [Word], paragraph: Paragraph, kept: [Spot]) -> Bool {
  kept.size == sentence.size and is_in_order(kept) and every at, spot in kept {
    spot.sentence < paragraph.sentences.size
      and spot.word < paragraph.sentences[spot.sentence].size
      and paragraph.sentences[spot.sentence][spot.word] == sentence[at]
      and keeps_negations(paragraph.sentences[spot.sentence], spot, kept)
  }
}

spec fn is_in_order(spots: [Spot]) -> Bool {
  every later in 0..spots.size {
    every earlier in 0..later {
      spots[earlier].sentence < spots[later].sentence
        or (spots[earlier].sentence == spots[later].sentence
          and spots[earlier].word < spots[later].word)
    }
  }
}

// Whether any "not" among the two words before this one is kept too.
spec fn keeps_negations(whole: [Word], spot: Spot, kept: [Spot]) -> Bool {
  every at, word in whole {
    if spot.word - 2 <= at < spot.word and is_negation(word) {
      any other in kept { other.sentence == spot.sentence and other.word == at }
    }
  }
}

// Whether these are words in a row, from one sentence.
pub spec fn is_unbroken(spots: [Spot]) -> Bool {
  every at, spot in spots {
    spot.sentence == spots[0].sentence and spot.word == spots[0].word + at
  }
}

pub proof fn whole_sentence_is_a_trim(sentence: [Word], paragraph: Paragraph) {
  claim if paragraph.sentences.has(sentence) {
    any kept: List<Spot> { is_trim(sentence, paragraph, kept) and is_unbroken(kept) }
  }

  if paragraph.sentences.find(sentence) is some(number) {
    kept = range_list(0, sentence.size).map(word => Spot { sentence: number, word })
    prove is_trim(sentence, paragraph, kept) and is_unbroken(kept)
  }
}

pub proof fn unbroken_trims_are_quotes(sentence: [Word], paragraph: Paragraph) {
  claim every kept: List<Spot> {
    if not sentence.is_empty() and is_trim(sentence, paragraph, kept) and is_unbroken(kept) {
      is_quote(sentence, paragraph.sentences.flat_map(whole => whole))
    }
  } by {
    slices_are_quotes(sentence, paragraph.sentences, kept[0].sentence, kept[0].word)
  }
}

proof fn slices_are_quotes(quote: [Word], sentences: [List<Word>], number: Int, start: Int) {
  require 0 <= number < sentences.size, 0 <= start, not quote.is_empty()
  require start + quote.size <= sentences[number].size
  require every at, word in quote { sentences[number][start + at] == word }
  claim is_quote(quote, sentences.flat_map(whole => whole))

  before = sentences[..number].flat_map(whole => whole)
  words = sentences.flat_map(whole => whole)
  prove words[before.size + start..before.size + start + quote.size] == quote
}

spec fn is_quote(sentence: [Word], words: [Word]) -> Bool {
  any at in 0..words.size {
    at + sentence.size <= words.size and words[at..at + sentence.size] == sentence
  }
}
