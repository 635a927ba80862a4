// Lemmas about the terms in trim_rules.stet.
part of trim_rules

// Breaks alone never make a sentence new, wherever they are.
pub proof fn same_words_are_read(ours: [Paragraph], theirs: [Paragraph], at: Int, number: Int) {
  require 0 <= at < ours.size and 0 <= number < ours[at].sentences.size
  require have_same_words(ours, theirs)
  claim is_read_among(plain_sentence(ours, at, number), theirs)

  sentences = ours[at].sentences
  earlier = all_sentences(ours[..at]) + sentences[..number]
  later = sentences[number + 1..] + all_sentences(ours[at + 1..])

  prove all_sentences(ours) == earlier + [sentences[number]] + later
  if not sentences[number].is_empty() {
    is_read_in_place(
      plain_sentence(ours, at, number),
      all_sentences(theirs),
      all_words(earlier).size,
      0,
    )
  }
}

// This looks from `number` on for the sentence that has the word at `start`.
proof fn is_read_in_place(sentence: Sentence, sentences: [List<Word>], start: Int, number: Int) {
  require 0 <= number <= sentences.size
    and 0 <= sentences[..number].sum(whole => whole.size) <= start
  require start < start + sentence.words.size <= all_words(sentences).size
  require all_words(sentences)[start..start + sentence.words.size] == sentence.words
  require sentence.before == last_two(all_words(sentences)[..start])
  decreases sentences.size - number
  claim is_verbatim(sentence.words, sentences) or is_broken_off(sentence, sentences)

  counts_every_word(sentences)
  word = start - sentences[..number].sum(whole => whole.size)
  if word >= sentences[number].size {
    is_read_in_place(sentence, sentences, start, number + 1)
  } else if follows_negation(sentences[number], word) {
    // The same two words come before it, so the "not" is still there.
    prove is_broken_off_at(sentence, sentences, number, word)
  }
}
