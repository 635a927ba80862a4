// Takes a sentence out of its article, along with what's needed to judge whether it has been read.
import ./wording {
  is_all_boilerplate, is_all_covered, negation_reach, Paragraph, Run, run_length, Word,
}

// `before` has the two words that come before it in its article, if there are that many.
pub data Sentence { words: List<Word>, before: List<Word>, part_starts: List<Size> }

// Whatever knows which runs are boilerplate. The prover can't tell that two closures agree within a
// recursive term such as `plain_head_size`, so the code for heads takes this in place of one.
pub trait Boilerplate { has_run(self, run: Run) -> Bool }

// Returns a sentence of the paragraph at position `at`.
pub fn sentence_at(paragraphs: [Paragraph], at: Size, number: Size) -> Sentence {
  require at < paragraphs.size and number < paragraphs[at].sentences.size
  claim result == plain_sentence(paragraphs, at, number)

  sentences = paragraphs[at].sentences
  var before = last_words(sentences[..number], [])
  for position in reverse 0..at {
    invariant before.size <= 2
      and last_two(all_words(all_sentences(paragraphs[..position])) + before)
        == plain_sentence(paragraphs, at, number).before

    if before.size == negation_reach { break }
    before = last_words(paragraphs[position].sentences, before)
  }

  Sentence { words: sentences[number], before, part_starts: paragraphs[at].parts_of(number) }
}

pub spec fn plain_sentence(paragraphs: [Paragraph], at: Int, number: Int) -> Sentence {
  require 0 <= at < paragraphs.size and 0 <= number < paragraphs[at].sentences.size

  earlier = all_sentences(paragraphs[..at]) + paragraphs[at].sentences[..number]
  Sentence {
    words: paragraphs[at].sentences[number],
    before: last_two(all_words(earlier)),
    part_starts: paragraphs[at].parts_of(number),
  }
}

pub spec fn all_sentences(paragraphs: [Paragraph]) -> [List<Word>] {
  paragraphs.flat_map(paragraph => paragraph.sentences)
}

pub spec fn all_words(sentences: [List<Word>]) -> [Word] { sentences.flat_map(whole => whole) }

pub spec fn last_two(words: [Word]) -> [Word] { words[max(words.size - 2, 0)..] }

// Returns the last two words of these sentences and `after`.
fn last_words(sentences: [List<Word>], after: [Word]) -> List<Word> {
  require after.size <= negation_reach
  claim result == last_two(all_words(sentences) + after)

  var found = after.list()
  for sentence in reverse sentences {
    if found.size == negation_reach { break }
    found = sentence.last_items(negation_reach - found.size) + found
  }

  found
}

// Returns the whole sentences of an article that follow a single letter's stop in this one.
pub fn Sentence.tails_in(self, paragraphs: [Paragraph]) -> List<List<Word>> {
  if @part_starts.is_empty() { return [] }
  paragraphs.flat_map(paragraph => paragraph.sentences.filter(whole => @has_tail(whole)))
}

pub fn Sentence.has_tail(self, whole: [Word]) -> Bool {
  @part_starts.any(start => 0 < start < @words.size and @words[start..].starts_with(whole))
}

// A sentence's head is what's left once it ends in neither boilerplate nor one of `tails`. Only
// whole parts come off, so that's all of most sentences.
pub fn Sentence.head(self, tails: [List<Word>], boilerplate: any Boilerplate) -> Sentence {
  @first_words(head_size(@words, @part_starts, tails, boilerplate))
}

pub fn Sentence.first_words(self, count: Size) -> Sentence {
  Sentence { ..self, words: @words[..count] }
}

pub fn head_size(
  words: [Word],
  part_starts: [Size],
  tails: [List<Word>],
  boilerplate: any Boilerplate,
) -> Size {
  claim result == plain_head_size(words, part_starts, tails, boilerplate)

  if part_starts.is_empty() { return words.size }

  // A timetable can be one sentence of thousands of parts, so only those where a tail could start
  // are tried.
  (starts, read) = (Set.of(part_starts), Set.of(tails))
  boilerplate_starts = part_starts.filter(start => {
    start + run_length <= words.size
      and is_all_boilerplate(words[start..start + run_length], run => boilerplate.has_run(run))
  })

  var end: Size = words.size
  loop {
    invariant end <= words.size
      and plain_head_size(words[..end], part_starts, tails, boilerplate)
        == plain_head_size(words, part_starts, tails, boilerplate)

    rest = words[..end]
    likely = (copy boilerplate_starts) + short_or_read_starts(rest, read)
    prove every start in part_starts {
      if is_tail(rest, start, tails, boilerplate) { likely.has(start) }
    }

    var cut = end
    for at, start in likely {
      invariant cut == end
        or (cut < end and part_starts.has(cut) and is_tail(rest, cut, tails, boilerplate))
      invariant every done in likely[..at] {
        if part_starts.has(done) and is_tail(rest, done, tails, boilerplate) { cut <= done }
      }

      if start >= cut or not starts.has(start) { continue }
      if is_all_boilerplate(rest[start..], run => boilerplate.has_run(run))
          or read.has(rest[start..]) {
        cut = start
      }
    }

    prove longest_tail(rest, part_starts, tails, boilerplate) == cut
    if cut == end { return end }
    prove rest[..cut] == words[..cut]
    end = cut
  }
}

// Returns the start of each ending of these words that's shorter than a run, or is one of `read`.
fn short_or_read_starts(words: [Word], read: Set<List<Word>>) -> List<Size> {
  claim every start: Size {
    if start < words.size and (words.size - start < 5 or read.has(words[start..])) {
      result.has(start)
    }
  }

  var found = List<Size>()
  for start in max(words.size - run_length + 1, 0)..words.size {
    invariant every done: Size {
      if words.size - 5 < done < start { found.has(done) }
    }

    found.push(start)
  }

  for tail in read {
    invariant every start: Size {
      if start < words.size
          and (words.size - start < 5
            or (read.has(words[start..]) and not _rest.has(words[start..]))) {
        found.has(start)
      }
    }

    if words.ends_with(tail) { found.push(words.size - tail.size) }
  }

  found
}

spec fn is_tail(
  words: [Word],
  start: Size,
  tails: [List<Word>],
  boilerplate: any Boilerplate,
) -> Bool {
  opaque
  start < words.size
    and (tails.has(words[start..])
      or is_all_covered(words[start..], run => boilerplate.has_run(run)))
}

pub spec fn plain_head_size(
  words: [Word],
  part_starts: [Size],
  tails: [List<Word>],
  boilerplate: any Boilerplate,
) -> Int {
  decreases words.size
  claim 0 <= result <= words.size

  cut = longest_tail(words, part_starts, tails, boilerplate)
  if cut == words.size {
    cut
  } else {
    plain_head_size(words[..cut], part_starts, tails, boilerplate)
  }
}

// Returns where it starts, or the end if there's none. A shorter one may be only part of it.
spec fn longest_tail(
  words: [Word],
  part_starts: [Size],
  tails: [List<Word>],
  boilerplate: any Boilerplate,
) -> Int {
  opaque

  claim 0 <= result <= words.size
  claim result == words.size or any start in part_starts {
    start == result and is_tail(words, start, tails, boilerplate)
  }

  claim every start in part_starts {
    if is_tail(words, start, tails, boilerplate) { result <= start }
  }

  start = part_starts.last() else return words.size
  others = longest_tail(words, part_starts[..part_starts.size - 1], tails, boilerplate)
  if is_tail(words, start, tails, boilerplate) { min(start, others) } else { others }
}
