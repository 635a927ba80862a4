// Decides which of an article's paragraphs are new to someone who has read other versions of it.
part proofs/novelty

import ./sentences { head_size, plain_head_size, plain_sentence, same_head, Sentence, sentence_at }
import ./trims {
  is_broken_off, is_broken_off_at, is_read_among, is_trim, is_trim_of, is_verbatim,
  is_verbatim_from, leaves_room,
}
import ./wording { is_negated, is_negation, negation_reach, Paragraph, Run, Word }

// A sentence that's shorter than this could be picked out of a long one by chance.
const min_cut_words = 5

// A sentence that a correction carries over. `since` is the first article in its chain to have it.
pub data OldSentence { words: List<Word>, since: Text }

// A later version has a greater id. The first `top_lines` of its paragraphs are top lines.
pub data Version {
  id: Text,
  title: Text,
  paragraphs: List<Paragraph>,
  top_lines: Size,
  old_sentences: List<OldSentence> = [],
}

// Returns their positions, in order, or nothing if they're all top lines. `had_before` says
// whether a sentence only repeats or trims what the story had before the article with some id.
pub fn new_paragraphs(
  version: Version,
  seen: [Version],
  is_boilerplate: pure fn(Run) -> Bool,
  had_before: pure fn(Sentence, Str) -> Bool,
) -> List<Size> {
  claim every at in result { is_unseen(version.paragraphs, at, seen, is_boilerplate) }

  claim every at in 0..version.paragraphs.size {
    if is_new(version, at, seen, is_boilerplate, had_before) returns true {
      result.has(at) or (at < version.top_lines and result.is_empty())
    }
  }

  claim result.is_empty() or any at in result { at >= version.top_lines }

  claim if has_news(version, seen, is_boilerplate) { not result.is_empty() }
  claim result.is_empty() or hides_nothing(result, version, seen, is_boilerplate)

  // A late reprint hides nothing.
  claim every at in version.top_lines..version.paragraphs.size {
    if outlasts_reprints(version, at, seen, is_boilerplate, had_before) { result.has(at) }
  }

  // Working upward spares a search for the top lines of each version that has no other news.
  var found = List<Size>()
  for at in reverse 0..version.paragraphs.size {
    invariant every done in at..version.paragraphs.size {
      if must_be_shown(version, done, seen, is_boilerplate) { found.has(done) }
    }

    invariant every done in at..version.paragraphs.size {
      if is_new(version, done, seen, is_boilerplate, had_before) returns true { found.has(done) }
    }

    invariant every done in at..version.paragraphs.size {
      if outlasts_reprints(version, done, seen, is_boilerplate, had_before) { found.has(done) }
    }

    if at < version.top_lines and found.is_empty() { break }
    if is_new(version, at, seen, is_boilerplate, had_before) { found.push(at) }
  }

  found.reversed()
}

fn is_new(
  version: Version,
  at: Size,
  seen: [Version],
  is_boilerplate: pure fn(Run) -> Bool,
  had_before: pure fn(Sentence, Str) -> Bool,
) -> Bool {
  claim if result { is_unseen(version.paragraphs, at, seen, is_boilerplate) }

  claim if must_be_shown(version, at, seen, is_boilerplate) { result }
  claim if outlasts_reprints(version, at, seen, is_boilerplate, had_before) { result }

  paragraph = version.paragraphs[at]
  if seen.last_where(other => other.paragraphs.has(paragraph)) is not none { return false }
  paragraph.own_sentences(is_boilerplate).any(number => {
    not is_known(
      sentence_at(version.paragraphs, at, number),
      version,
      seen,
      is_boilerplate,
      had_before,
    )
  })
}

// The latest version that was read is the likeliest to have the sentence, so it's tried first.
fn is_known(
  sentence: Sentence,
  version: Version,
  seen: [Version],
  is_boilerplate: pure fn(Run) -> Bool,
  had_before: pure fn(Sentence, Str) -> Bool,
) -> Bool {
  claim if is_read(sentence, seen, is_boilerplate) { result }
  claim if result and is_latest(sentence.words, version, seen) {
    is_read(sentence, seen, is_boilerplate)
  }

  claim if result and is_latest(sentence.words, version, seen) {
    every word in head_of(sentence, seen, is_boilerplate).words {
      any other in seen {
        any read in other.paragraphs { has_word(read, word) }
      }
    }
  }

  claim if result
      and is_latest_but_for_reprints(sentence.words, version, seen, is_boilerplate, had_before) {
    is_read(sentence, seen, is_boilerplate)
  }

  tails = seen.flat_map(other => sentence.tails_in(other.paragraphs))
  head = sentence.head(tails, is_boilerplate)
  for other in reverse seen {
    if has_either(other.paragraphs, sentence, head) { return true }
    if other.supersedes(sentence, tails, version, is_boilerplate, had_before) { return true }
  }

  false
}

// What's left of the sentence without any whole ones that were read, or boilerplate, on its end.
pub spec fn head_of(
  sentence: Sentence,
  seen: [Version],
  is_boilerplate: pure fn(Run) -> Bool,
) -> Sentence {
  tails = seen.flat_map(other => sentence.tails_in(other.paragraphs))
  size = plain_head_size(sentence.words, sentence.part_starts, tails, is_boilerplate)
  Sentence { ..sentence, words: sentence.words[..size] }
}

spec fn is_read(sentence: Sentence, seen: [Version], is_boilerplate: pure fn(Run) -> Bool) -> Bool {
  any other in seen {
    is_read_among(sentence, other.paragraphs)
      or is_read_among(head_of(sentence, seen, is_boilerplate), other.paragraphs)
  }
}

// Whether the paragraph has a sentence that wasn't read, and isn't a trim of one that was.
pub spec fn is_unseen(
  paragraphs: [Paragraph],
  at: Int,
  seen: [Version],
  is_boilerplate: pure fn(Run) -> Bool,
) -> Bool {
  paragraph = paragraphs.get(at) else return false
  every other in seen { not other.paragraphs.has(paragraph) }
    and any number in 0..paragraph.sentences.size {
      not is_read(plain_sentence(paragraphs, at, number), seen, is_boilerplate)
    }
}

// Whether the version is later than all that were read, and so is any article that it carries this
// sentence over from.
spec fn is_latest(sentence: [Word], version: Version, seen: [Version]) -> Bool {
  every other in seen {
    other.id <= version.id and every carried in version.old_sentences {
      if carried.words == sentence { other.id <= carried.since }
    }
  }
}

// Whether `other` is in another title, and says nothing that the story didn't have before
// `version`, outside its top lines and boilerplate.
spec fn is_late_reprint(
  other: Version,
  version: Version,
  is_boilerplate: pure fn(Run) -> Bool,
  had_before: pure fn(Sentence, Str) -> Bool,
) -> Bool {
  other.title != version.title and every at in other.top_lines..other.paragraphs.size {
    every number in 0..other.paragraphs[at].sentences.size {
      if other.paragraphs[at].own_words_in(number, is_boilerplate) > 0 {
        had_before(plain_sentence(other.paragraphs, at, number), version.id)
      }
    }
  }
}

// Whether this version wrote the sentence, and any later ones that were read are late reprints.
spec fn is_latest_but_for_reprints(
  sentence: [Word],
  version: Version,
  seen: [Version],
  is_boilerplate: pure fn(Run) -> Bool,
  had_before: pure fn(Sentence, Str) -> Bool,
) -> Bool {
  opaque
  every carried in version.old_sentences { carried.words != sentence } and every other in seen {
    other.id <= version.id or is_late_reprint(other, version, is_boilerplate, had_before)
  }
}

// Whether the paragraph has such a sentence, that's neither boilerplate nor read.
pub spec fn outlasts_reprints(
  version: Version,
  at: Int,
  seen: [Version],
  is_boilerplate: pure fn(Run) -> Bool,
  had_before: pure fn(Sentence, Str) -> Bool,
) -> Bool {
  paragraph = version.paragraphs.get(at) else return false
  every other in seen { not other.paragraphs.has(paragraph) }
    and any number, sentence in paragraph.sentences {
      paragraph.own_words_in(number, is_boilerplate) > 0
        and is_latest_but_for_reprints(sentence, version, seen, is_boilerplate, had_before)
        and not is_read(plain_sentence(version.paragraphs, at, number), seen, is_boilerplate)
    }
}

// Whether the version has something below its top lines that mustn't be hidden.
pub spec fn has_news(
  version: Version,
  seen: [Version],
  is_boilerplate: pure fn(Run) -> Bool,
) -> Bool {
  any at in 0..version.paragraphs.size {
    at >= version.top_lines and must_be_shown(version, at, seen, is_boilerplate)
  }
}

// Whether these positions leave out nothing that must be shown.
pub spec fn hides_nothing(
  shown: [Int],
  version: Version,
  seen: [Version],
  is_boilerplate: pure fn(Run) -> Bool,
) -> Bool {
  every at in 0..version.paragraphs.size {
    if must_be_shown(version, at, seen, is_boilerplate) { shown.has(at) }
  }
}

// A word that the reader has never seen is named too, in case the rule for trims should allow one.
spec fn must_be_shown(
  version: Version,
  at: Int,
  seen: [Version],
  is_boilerplate: pure fn(Run) -> Bool,
) -> Bool {
  has_unread_sentence(version, at, seen, is_boilerplate)
    or has_fresh_word(version, at, seen, is_boilerplate)
}

// Whether a sentence that isn't boilerplate, and is later than all that was read, was neither read
// word for word, nor is a trim of one.
spec fn has_unread_sentence(
  version: Version,
  at: Int,
  seen: [Version],
  is_boilerplate: pure fn(Run) -> Bool,
) -> Bool {
  paragraph = version.paragraphs.get(at) else return false
  every other in seen { not other.paragraphs.has(paragraph) }
    and any number, sentence in paragraph.sentences {
      paragraph.own_words_in(number, is_boilerplate) > 0
        and is_latest(sentence, version, seen)
        and not is_read(plain_sentence(version.paragraphs, at, number), seen, is_boilerplate)
    }
}

spec fn has_fresh_word(
  version: Version,
  at: Int,
  seen: [Version],
  is_boilerplate: pure fn(Run) -> Bool,
) -> Bool {
  paragraph = version.paragraphs.get(at) else return false
  any number, sentence in paragraph.sentences {
    paragraph.own_words_in(number, is_boilerplate) > 0
      and is_latest(sentence, version, seen)
      and any word in head_of(
        plain_sentence(version.paragraphs, at, number),
        seen,
        is_boilerplate,
      ).words {
        every other in seen {
          every read in other.paragraphs { not has_word(read, word) }
        }
      }
  }
}

spec fn has_word(paragraph: Paragraph, word: Word) -> Bool {
  any sentence in paragraph.sentences { sentence.has(word) }
}

// Whether an article has the sentence or its head, word for word or as a trim.
pub fn has_either(paragraphs: [Paragraph], sentence: Sentence, head: Sentence) -> Bool {
  head.words.is_empty() or has(paragraphs, head) or (head != sentence and has(paragraphs, sentence))
}

// Comparing sentences lets a reprint split, merge and trim paragraphs without their becoming new.
fn has(paragraphs: [Paragraph], sentence: Sentence) -> Bool {
  claim if not sentence.words.is_empty() { result == is_read_among(sentence, paragraphs) }
  claim if result {
    every word in sentence.words {
      any paragraph in paragraphs { has_word(paragraph, word) }
    }
  }

  words = sentence.words
  if words.size >= min_cut_words
      and paragraphs.any(paragraph => paragraph.sentences.any(whole => is_cut_from(words, whole))) {
    return true
  }

  // Most new sentences have a new word, which is much quicker to look for than a quote.
  if not words.all(
    word => paragraphs.any(paragraph => paragraph.sentences.any(whole => whole.has(word)))
  ) {
    return false
  }

  sentences = paragraphs.flat_map(paragraph => paragraph.sentences)
  is_quoted_from(words, sentences) or is_broken_from(sentence, sentences)
}

// Whether `whole` has the sentence's words in order. Cutting a "not" makes a new sentence.
fn is_cut_from(sentence: [Word], whole: [Word]) -> Bool {
  claim result == is_trim_of(sentence, whole)

  var kept = 0
  spec var taken = List<Int>()  // where the kept words were found, which shows that they're a trim
  for at, word in whole {
    invariant 0 <= kept <= sentence.size and is_trim(sentence[..kept], whole, taken)
    invariant every spot in taken { spot < at }

    // Taking each word as early as possible never passes the place where a trim took it.
    invariant every spots: List<Int> {
      if is_trim(sentence, whole, spots) and kept < sentence.size { spots[kept] >= at }
    }

    if whole.size - at < sentence.size - kept {
      prove every spots: List<Int> {
        if is_trim(sentence, whole, spots) { spots[kept] < at }
      } by {
        leaves_room(sentence, whole, spots, kept)
      }

      return false
    }

    if sentence.get(kept) == word and (is_negated(sentence, kept) or not is_negated(whole, at)) {
      kept += 1
      spec taken = taken + [at]
    }
  }

  kept == sentence.size
}

// Whether the sentence's words are in a row among these, and don't begin just after a "not".
fn is_quoted_from(sentence: [Word], sentences: [List<Word>]) -> Bool {
  claim result == is_verbatim(sentence, sentences)

  words = sentences.flatten()
  var start = 0
  for number, whole in sentences {
    invariant start == sentences[..number].sum(each => each.size)
    invariant every done in 0..number {
      every at in 0..sentences[done].size { not is_verbatim_from(sentence, sentences, done, at) }
    }

    for at in 0..whole.size {
      invariant every done in 0..at { not is_verbatim_from(sentence, sentences, number, done) }

      if words[start + at..].starts_with(sentence) and not is_negated(whole, at) { return true }
    }

    start += whole.size
  }

  false
}

// Whether the sentence begins just after a "not" in one of these, and still has that before it.
fn is_broken_from(sentence: Sentence, sentences: [List<Word>]) -> Bool {
  claim result == is_broken_off(sentence, sentences)

  if not sentence.before.any(word => is_negation(word)) { return false }
  words = sentences.flatten()
  var start = 0
  for number, whole in sentences {
    invariant start == sentences[..number].sum(each => each.size)
    invariant every done in 0..number {
      every at in 0..sentences[done].size { not is_broken_off_at(sentence, sentences, done, at) }
    }

    for at in 0..whole.size {
      invariant every done in 0..at { not is_broken_off_at(sentence, sentences, number, done) }

      if not (is_negated(whole, at) and keeps_negations(sentence.before, words[..start + at])) {
        continue
      }

      if words[start + at..].starts_with(sentence.words) { return true }
      if sentence.words.size >= min_cut_words and is_cut_from(sentence.words, whole[at..]) {
        return true
      }
    }

    start += whole.size
  }

  false
}

// Whether `before` ends as `read` does, from each "not" among its last two words. One that's in an
// earlier sentence counts, or "He said no. [No] boats may leave" would pass for a new break.
fn keeps_negations(before: [Word], read: [Word]) -> Bool {
  ending = read.last_items(negation_reach)
  first = ending.find_where(word => is_negation(word)) else return true
  before.ends_with(ending[first..])
}

// Whether this version rewrote the sentence with a later one. Otherwise someone who read an
// update would then be shown what it replaced as news.
fn Version.supersedes(
  self,
  sentence: Sentence,
  tails: [List<Word>],
  source: Version,
  is_boilerplate: pure fn(Run) -> Bool,
  had_before: pure fn(Sentence, Str) -> Bool,
) -> Bool {
  claim if result {
    @id > source.id or any carried in source.old_sentences {
      carried.words == sentence.words and @id > carried.since
    }
  }

  claim if result and every carried in source.old_sentences { carried.words != sentence.words } {
    @id > source.id and not is_late_reprint(self, source, is_boilerplate, had_before)
  }

  written_in = source.first_to_have(sentence.words)
  if @id <= written_in { return false }
  (whole, head) = (Gist(sentence.words), Gist(sentence.head(tails, is_boilerplate).words))
  for at, paragraph in @paragraphs {
    for number, words in paragraph.sentences {
      kept = head_size(words, paragraph.parts_of(number), tails, is_boilerplate)
      size = rewording_size(words, kept, whole, head) else continue
      later = sentence_at(@paragraphs, at, number).first_words(size)
      if @first_to_have(words) <= written_in or has(source.paragraphs, later) { continue }
      if @title == source.title { return true }
      if not @is_reprinted(at, number, written_in, is_boilerplate, had_before) { return true }
    }
  }

  false
}

// Whether one of this version's sentences only reprints what the story had before `article`. So do
// its top lines and boilerplate, if all the rest does.
fn Version.is_reprinted(
  self,
  at: Size,
  number: Size,
  article: Str,
  is_boilerplate: pure fn(Run) -> Bool,
  had_before: pure fn(Sentence, Str) -> Bool,
) -> Bool {
  if had_before(sentence_at(@paragraphs, at, number), article) { return true }
  if at >= @top_lines and @paragraphs[at].own_sentences(is_boilerplate).has(number) { return false }
  every position in @top_lines..@paragraphs.size {
    @paragraphs[position].own_sentences(is_boilerplate)
      .all(own => had_before(sentence_at(@paragraphs, position, own), article))
  }
}

// A sentence's words in any order, and how many it has in all.
data Gist { words: Set<Word>, size: Size }

fn Gist.new(words: [Word]) -> Gist { Gist { words: Set.of(words), size: words.size } }

fn Gist.is_reworded_by(self, later: [Word]) -> Bool {
  later.count(word => @words.has(word)) * 3 >= max(later.size, @size) * 2
}

// Returns how much of `later` rewords a sentence: its head, of `kept` words, or all of it. If both
// have tails, only their heads are compared, or the same footer would make any two alike.
fn rewording_size(later: [Word], kept: Size, whole: Gist, head: Gist) -> Size? {
  if head.is_reworded_by(later[..kept]) { return kept }
  has_one_tail = (kept < later.size) != (head.size < whole.size)
  if has_one_tail and whole.is_reworded_by(later) { later.size } else { none }
}

// Returns the id of the article that one of this version's sentences is as old as.
fn Version.first_to_have(self, sentence: [Word]) -> Str {
  if @old_sentences.first_where(each => each.words == sentence) is some(found) {
    return found.since
  }

  @id
}
