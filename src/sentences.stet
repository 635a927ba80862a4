// Takes a sentence out of its article, along with what's needed to judge whether it has been read.
part proofs/sentences

import ./wording { is_all_covered, is_stock, negation_reach, Paragraph, Run, Word }

// `before` has the two words that come before it in its article, if there are that many.
pub data Sentence { words: List<Word>, before: List<Word>, part_starts: List<Size> }

// Returns a sentence of the paragraph at position `at`.
pub fn sentence_at(paragraphs: [Paragraph], at: Size, number: Size) -> Sentence {
  require at < paragraphs.size and number < paragraphs[at].sentences.size
  claim result == plain_sentence(paragraphs, at, number)

  sentences = paragraphs[at].sentences
  var before = last_words(sentences[..number], [])
  for position in reverse 0..at {
    invariant before.size <= 2
      and last_two(all_words(all_sentences(paragraphs[..position])) + before)
        == plain_sentence(paragraphs, at, number).before

    if before.size == negation_reach { break }
    before = last_words(paragraphs[position].sentences, before)
  }

  Sentence { words: sentences[number], before, part_starts: paragraphs[at].parts_of(number) }
}

pub spec fn plain_sentence(paragraphs: [Paragraph], at: Int, number: Int) -> Sentence {
  require 0 <= at < paragraphs.size and 0 <= number < paragraphs[at].sentences.size

  earlier = all_sentences(paragraphs[..at]) + paragraphs[at].sentences[..number]
  Sentence {
    words: paragraphs[at].sentences[number],
    before: last_two(all_words(earlier)),
    part_starts: paragraphs[at].parts_of(number),
  }
}

pub spec fn all_sentences(paragraphs: [Paragraph]) -> [List<Word>] {
  paragraphs.flat_map(paragraph => paragraph.sentences)
}

pub spec fn all_words(sentences: [List<Word>]) -> [Word] { sentences.flat_map(whole => whole) }

pub spec fn last_two(words: [Word]) -> [Word] { words[max(words.size - 2, 0)..] }

// Returns the last two words of these sentences and `after`.
fn last_words(sentences: [List<Word>], after: [Word]) -> List<Word> {
  require after.size <= negation_reach
  claim result == last_two(all_words(sentences) + after)

  var found = after.list()
  for number, sentence in reverse sentences {
    invariant found.size <= 2
    invariant last_two(all_words(sentences[..number]) + found)
      == last_two(all_words(sentences) + after)

    if found.size == negation_reach { break }
    found = sentence.last_items(negation_reach - found.size) + found
  }

  found
}

// Returns the whole sentences of an article that follow a single letter's stop in this one.
pub fn Sentence.tails_in(self, paragraphs: [Paragraph]) -> List<List<Word>> {
  if @part_starts.is_empty() { return [] }
  paragraphs.flat_map(paragraph => paragraph.sentences.filter(whole => @has_tail(whole)))
}

pub fn Sentence.has_tail(self, whole: [Word]) -> Bool {
  @part_starts.any(start => 0 < start < @words.size and @words[start..].starts_with(whole))
}

// A sentence's head is what's left once it ends in neither boilerplate nor one of `tails`. Only
// whole parts come off, so that's all of most sentences.
pub fn Sentence.head(self, tails: [List<Word>], is_boilerplate: pure fn(Run) -> Bool) -> Sentence {
  @first_words(head_size(@words, @part_starts, tails, is_boilerplate))
}

pub fn Sentence.first_words(self, count: Size) -> Sentence {
  Sentence { ..self, words: @words[..count] }
}

pub fn head_size(
  words: [Word],
  part_starts: [Size],
  tails: [List<Word>],
  is_boilerplate: pure fn(Run) -> Bool,
) -> Size {
  claim result == plain_head_size(words, part_starts, tails, is_boilerplate)

  var end: Size = words.size
  loop {
    invariant end <= words.size
      and plain_head_size(words[..end], part_starts, tails, is_boilerplate)
        == plain_head_size(words, part_starts, tails, is_boilerplate)

    end = find_tail(words[..end], part_starts, tails, is_boilerplate) else return end
  }
}

// Returns where the longest tail starts, since that may have a single letter's stop of its own.
fn find_tail(
  words: [Word],
  part_starts: [Size],
  tails: [List<Word>],
  is_boilerplate: pure fn(Run) -> Bool,
) -> Size? {
  claim result == part_starts.first_where(start => is_tail(words, start, tails, is_boilerplate))

  endings = tails.filter(tail => words.ends_with(tail))
  for at, start in part_starts {
    invariant every done in 0..at { not is_tail(words, part_starts[done], tails, is_boilerplate) }

    if start >= words.size { continue }
    if endings.any(tail => tail == words[start..]) or is_stock(words[start..], is_boilerplate) {
      return start
    }
  }

  none
}

spec fn is_tail(
  words: [Word],
  start: Size,
  tails: [List<Word>],
  is_boilerplate: pure fn(Run) -> Bool,
) -> Bool {
  opaque
  start < words.size
    and (tails.has(words[start..]) or is_all_covered(words[start..], is_boilerplate))
}

pub spec fn plain_head_size(
  words: [Word],
  part_starts: [Size],
  tails: [List<Word>],
  is_boilerplate: pure fn(Run) -> Bool,
) -> Int {
  decreases words.size
  claim 0 <= result <= words.size

  cut = part_starts.first_where(start => is_tail(words, start, tails, is_boilerplate))
    else return words.size
  plain_head_size(words[..cut], part_starts, tails, is_boilerplate)
}
