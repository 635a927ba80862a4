// The terms that the claims in trims.stet use, which say what it is for a sentence to have been
// read already. They describe what a sub-editor may do to a paragraph, and not how to detect that.
part proofs/trim_rules

import ./sentences { all_sentences, all_words, last_two, plain_sentence, Sentence }
import ./wording { counts_every_word, is_negation, Paragraph, Word }

// Whether the sentence is word for word in the article, or is a trim of one of its sentences.
pub spec fn is_read_among(sentence: Sentence, paragraphs: [Paragraph]) -> Bool {
  sentence.words.is_empty()
    or is_verbatim(sentence.words, all_sentences(paragraphs))
    or (sentence.words.size >= 5 and any paragraph in paragraphs {
      any whole in paragraph.sentences { is_trim_of(sentence.words, whole) }
    })
    or is_broken_off(sentence, all_sentences(paragraphs))
}

// Whether the sentence is what follows a new break just after a "not", which is still in its place.
pub spec fn is_broken_off(sentence: Sentence, sentences: [List<Word>]) -> Bool {
  any number in 0..sentences.size {
    any word in 0..sentences[number].size { is_broken_off_at(sentence, sentences, number, word) }
  }
}

pub spec fn is_broken_off_at(
  sentence: Sentence,
  sentences: [List<Word>],
  number: Int,
  word: Int,
) -> Bool {
  require 0 <= number < sentences.size and 0 <= word < sentences[number].size

  words = all_words(sentences)
  start = sentences[..number].sum(whole => whole.size) + word
  start <= words.size
    and any before in sentence.before { is_negation(before) }
    and follows_negation(sentences[number], word)
    and every back in 1..=min(2, start) {
      if is_negation(words[start - back]) { sentence.before.ends_with(words[start - back..start]) }
    }
    and (sentence.words.is_prefix_of(words[start..])
      or (sentence.words.size >= 5 and is_trim_of(sentence.words, sentences[number][word..])))
}

// Whether these words are in a row, wherever sentences and paragraphs end, and leave out no "not"
// that covers them. Merging a paragraph that has no full stop runs two sentences together.
pub spec fn is_verbatim(sentence: [Word], sentences: [List<Word>]) -> Bool {
  any number in 0..sentences.size {
    any word in 0..sentences[number].size { is_verbatim_from(sentence, sentences, number, word) }
  }
}

pub spec fn is_verbatim_from(
  sentence: [Word],
  sentences: [List<Word>],
  number: Int,
  word: Int,
) -> Bool {
  require 0 <= number < sentences.size and word >= 0

  words = sentences.flat_map(whole => whole)
  start = sentences[..number].sum(whole => whole.size) + word
  start + sentence.size <= words.size
    and words[start..start + sentence.size] == sentence
    and not follows_negation(sentences[number], word)
}

pub spec fn is_trim_of(sentence: [Word], whole: [Word]) -> Bool {
  any kept: List<Int> { is_trim(sentence, whole, kept) }
}

// Whether the sentence is what's left of `whole` when all but the words at `kept` are cut. A word
// that a "not" covered has to stay covered by one.
pub spec fn is_trim(sentence: [Word], whole: [Word], kept: [Int]) -> Bool {
  kept.size == sentence.size and is_in_order(kept) and every at, spot in kept {
    0 <= spot < whole.size
      and whole[spot] == sentence[at]
      and if follows_negation(whole, spot) { follows_negation(sentence, at) }
  }
}

spec fn is_in_order(spots: [Int]) -> Bool {
  every later in 0..spots.size {
    every earlier in 0..later { spots[earlier] < spots[later] }
  }
}

// Whether there's a "not" among the two words before this one.
spec fn follows_negation(sentence: [Word], word: Int) -> Bool {
  any at, before in sentence { word - 2 <= at < word and is_negation(before) }
}

// Each word of a trim has enough words after it for the rest.
pub proof fn leaves_room(sentence: [Word], whole: [Word], kept: [Int], at: Int) {
  require is_trim(sentence, whole, kept) and 0 <= at < sentence.size
  claim whole.size - kept[at] >= sentence.size - at

  if at + 1 < sentence.size { leaves_room(sentence, whole, kept, at + 1) }
}

pub spec fn have_same_words(a: [Paragraph], b: [Paragraph]) -> Bool {
  all_words(all_sentences(a)) == all_words(all_sentences(b))
}

pub spec fn has_word(paragraph: Paragraph, word: Word) -> Bool {
  any sentence in paragraph.sentences { sentence.has(word) }
}
