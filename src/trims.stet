// Searches an article for a sentence, word for word or with some of its words cut.
import ./sentences { Sentence }
import ./trim_rules {
  has_word, is_broken_off, is_broken_off_at, is_read_among, is_trim, is_trim_of, is_verbatim,
  is_verbatim_from, leaves_room,
}
import ./wording { is_negated, is_negation, negation_reach, Paragraph, Word }

// A sentence that's shorter than this could be picked out of a long one by chance.
const min_cut_words = 5

// Whether the article has the sentence or its head, which is what's left once its tails are off.
pub fn is_repeat_or_trim_but_for_tails(
  sentence: Sentence,
  head: Sentence,
  paragraphs: [Paragraph],
) -> Bool {
  head.words.is_empty()
    or is_repeat_or_trim(head, paragraphs)
    or (head != sentence and is_repeat_or_trim(sentence, paragraphs))
}

// Comparing sentences lets a reprint split, merge and trim paragraphs without their becoming new.
pub fn is_repeat_or_trim(sentence: Sentence, paragraphs: [Paragraph]) -> Bool {
  claim if not sentence.words.is_empty() { result == is_read_among(sentence, paragraphs) }
  claim if result {
    every word in sentence.words {
      any paragraph in paragraphs { has_word(paragraph, word) }
    }
  }

  words = sentence.words
  if words.size >= min_cut_words
      and paragraphs.any(paragraph => paragraph.sentences.any(whole => is_cut_from(words, whole))) {
    return true
  }

  // Most new sentences have a new word, which is much quicker to look for than a quote.
  if not words.all(
    word => paragraphs.any(paragraph => paragraph.sentences.any(whole => whole.has(word)))
  ) {
    return false
  }

  is_quoted_from(sentence, paragraphs.flat_map(paragraph => paragraph.sentences))
}

// Whether `whole` has the sentence's words in order. Cutting a "not" makes a new sentence.
fn is_cut_from(sentence: [Word], whole: [Word]) -> Bool {
  claim result == is_trim_of(sentence, whole)

  var kept = 0
  spec var taken = List<Int>()  // where the kept words were found, which shows that they're a trim
  for at, word in whole {
    invariant 0 <= kept <= sentence.size and is_trim(sentence[..kept], whole, taken)
    invariant every spot in taken { spot < at }

    // Taking each word as early as possible never passes the place where a trim took it.
    invariant every spots: List<Int> {
      if is_trim(sentence, whole, spots) and kept < sentence.size { spots[kept] >= at }
    }

    if whole.size - at < sentence.size - kept {
      prove every spots: List<Int> {
        if is_trim(sentence, whole, spots) { spots[kept] < at }
      } by {
        leaves_room(sentence, whole, spots, kept)
      }

      return false
    }

    if sentence.get(kept) == word and (is_negated(sentence, kept) or not is_negated(whole, at)) {
      kept += 1
      spec taken = taken + [at]
    }
  }

  kept == sentence.size
}

// Whether the sentence's words are in a row among these. If it starts just after a "not", it has to
// keep that before it. It then follows a new break, and may be trimmed as well.
fn is_quoted_from(sentence: Sentence, sentences: [List<Word>]) -> Bool {
  claim result == (is_verbatim(sentence.words, sentences) or is_broken_off(sentence, sentences))

  follows_negation = sentence.before.any(word => is_negation(word))
  words = sentences.flatten()
  var start = 0
  for number, whole in sentences {
    invariant start == sentences[..number].sum(each => each.size)
    invariant every done in 0..number {
      every at in 0..sentences[done].size {
        not is_verbatim_from(sentence.words, sentences, done, at)
          and not is_broken_off_at(sentence, sentences, done, at)
      }
    }

    for at in 0..whole.size {
      invariant every done in 0..at {
        not is_verbatim_from(sentence.words, sentences, number, done)
          and not is_broken_off_at(sentence, sentences, number, done)
      }

      is_in_a_row = is_at_start(sentence.words, words[start + at..])
      if is_in_a_row and not is_negated(whole, at) { return true }

      is_new_break = follows_negation
        and is_negated(whole, at)
        and keeps_negations(sentence.before, words[..start + at])
      if not is_new_break { continue }
      if is_in_a_row { return true }
      if sentence.words.size >= min_cut_words and is_cut_from(sentence.words, whole[at..]) {
        return true
      }
    }

    start += whole.size
  }

  false
}

// The first word rules out most places, and is much quicker to compare than the whole sentence.
fn is_at_start(sentence: [Word], words: [Word]) -> Bool {
  sentence.is_empty() or (words.first() == sentence[0] and words.starts_with(sentence))
}

// Whether `before` ends as `read` does, from each "not" among its last two words. One that's in an
// earlier sentence counts, or "He said no. [No] boats may leave" would pass for a new break.
fn keeps_negations(before: [Word], read: [Word]) -> Bool {
  ending = read.last_items(negation_reach)
  first = ending.find_where(word => is_negation(word)) else return true
  before.ends_with(ending[first..])
}
