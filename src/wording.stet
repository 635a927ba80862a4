// Reduces text to its words, and to overlapping runs of them, so that case, punctuation and spacing
// make no difference when two articles are compared.
//
// The hashes are saved with each article, so a change to how they're made needs a migration. A
// change to where sentences end doesn't, but applies only to articles that are posted afterward.
import fnv
import splitmix
import unicode

// The hash of a word, and of `run_length` words in a row.
pub type Word = u64
pub type Run = u64

pub const run_length = 5
const anchor_window = 8

// All the runs of an article this long take no more room than the anchors of one of 1,000 words.
const max_brief_words = 200

// A sentence doesn't end at a single letter's stop, as in "9 p.m.", but a part of it does.
// `part_starts` has a list for each sentence, unless none has parts or an earlier release saved it.
pub data Paragraph { sentences: List<List<Word>>, part_starts: List<List<Size>> = [] }

pub fn Paragraph.new(text: Str) -> Paragraph {
  var sentences = List<List<Word>>(), part_starts = List<List<Size>>()
  for sentence in split_sentences(text) {
    var words = List<Word>(), starts = List<Size>()
    for part in split_parts(sentence) {
      starts.push(words.size)
      words.append(split_words(part).map(word => fnv.hash_64(word)))
    }

    sentences.push(words)
    part_starts.push(if starts.size > 1 { starts } else { [] })
  }

  has_parts = part_starts.any(starts => not starts.is_empty())
  Paragraph { sentences, part_starts: if has_parts { part_starts } else { [] } }
}

// Returns the word at which each part of a sentence starts, or nothing if it's all one part.
pub fn Paragraph.parts_of(self, number: Size) -> [Size] {
  if number < @part_starts.size { @part_starts[number] } else { [] }
}

pub fn Paragraph.words(self) -> List<Word> { @sentences.flatten() }

pub fn Paragraph.id(self) -> Text { hash_run(@words()).hex(16) }

// The run at each position starts with the word at that position. Runs stay within a paragraph, so
// cutting or moving one leaves the others' runs alone. One that's too short is a single run.
pub fn Paragraph.runs(self) -> List<Run> {
  claim result == @plain_runs()

  words = @words()
  if words.is_empty() { return [] }
  length = min(run_length, words.size)
  List.filled_by(words.size - length + 1, at => hash_run(words[at..at + length]))
}

pub spec fn Paragraph.plain_runs(self) -> [Run] {
  words = @sentences.flat_map(sentence => sentence)
  if words.is_empty() { return [] }
  if words.size < 5 { return [hash_run(words)] }
  range_list(0, words.size - 4).map(at => hash_run(words[at..at + 5]))
}

fn is_brief(paragraphs: [Paragraph]) -> Bool {
  paragraphs.sum(paragraph => paragraph.sentences.sum(sentence => sentence.size)) <= max_brief_words
}

// The runs that an article is indexed by, and that others are looked up by. A brief needs them all,
// since one changed word can leave it no 12 in a row in common with its original.
pub fn anchors_of(paragraphs: [Paragraph]) -> List<Run> {
  needs_all = is_brief(paragraphs)
  paragraphs.flat_map(paragraph => if needs_all { paragraph.runs() } else { paragraph.anchors() })
}

// The lowest of each `anchor_window` runs in a row. That's about a fifth of them, yet any two
// paragraphs that share 12 words in a row share an anchor.
fn Paragraph.anchors(self) -> List<Run> {
  runs = @runs()
  var anchors = List<Run>()
  for at in 0..=max(runs.size - anchor_window, 0) {
    if runs[at..].first_items(anchor_window).min() is some(lowest) { anchors.push(lowest) }
  }

  anchors.dedup()
  anchors
}

// The runs that boilerplate is looked up by. A sentence that's too short to have a run counts as
// one.
pub fn Paragraph.marks(self) -> List<Run> {
  short = @sentences.filter(sentence => 0 < sentence.size < run_length)
  @runs() + short.map(sentence => hash_run(sentence))
}

// An article may print any line of a passage as a paragraph.
pub fn marks_of_passage(text: Str) -> Set<Run> {
  Set.of(Paragraph(text).marks() + text.lines().flat_map(line => Paragraph(line).marks()))
}

// Says of each word whether it's boilerplate.
pub fn Paragraph.cover(self, is_boilerplate: pure fn(Run) -> Bool) -> List<Bool> {
  claim result.size == @word_count()
  claim every word, is_marked in result { is_marked == @is_covered(word, is_boilerplate) }
  claim every at, run in @plain_runs() {
    if is_boilerplate(run) { result.get(at) == true }
  }

  marks = @runs().map(run => is_boilerplate(run))
  var covered = List<Bool>()
  for number, sentence in @sentences {
    invariant covered.size == @start_of(number)
    invariant every word, is_marked in covered { is_marked == @is_covered(word, is_boilerplate) }

    is_whole = 0 < sentence.size < run_length and is_boilerplate(hash_run(sentence))
    start = covered.size
    covered.append(
      List.filled_by(sentence.size, at => is_whole or is_in_marked_run(marks, start + at))
    )
  }

  // The claim about runs is only found reliably with these steps.
  proof counts_every_word(@sentences)
  prove every at, run in @plain_runs() {
    if is_boilerplate(run) { at < @word_count() and @is_covered(at, is_boilerplate) }
  } by {
    unfold @is_covered(at, is_boilerplate)
  }

  covered
}

pub proof fn counts_every_word(sentences: [List<Word>]) {
  claim sentences.flat_map(sentence => sentence).size == sentences.sum(sentence => sentence.size)

  if not sentences.is_empty() { counts_every_word(sentences[..sentences.size - 1]) }
}

fn is_in_marked_run(marks: [Bool], word: Size) -> Bool {
  claim result == any at, mark in marks { at <= word < at + 5 and mark }

  marks[max(word - run_length + 1, 0)..min(word + 1, marks.size)].has(true)
}

// Returns the number of each sentence that has any word that isn't boilerplate.
pub fn Paragraph.own_sentence_numbers(self, is_boilerplate: pure fn(Run) -> Bool) -> List<Size> {
  claim result
    == range_list(0, @sentences.size).filter(number => @has_own_word(number, is_boilerplate))

  covered = @cover(is_boilerplate)
  var own = List<Size>(), start = 0
  for number, sentence in @sentences {
    invariant start == @start_of(number)
    invariant own == range_list(0, number).filter(done => @has_own_word(done, is_boilerplate))

    if covered[start..start + sentence.size].has(false) { own.push(number) }
    start += sentence.size
  }

  own
}

// Whether these words would all be boilerplate, if they were a sentence by themselves.
pub fn is_all_boilerplate(words: [Word], is_boilerplate: pure fn(Run) -> Bool) -> Bool {
  claim result == is_all_covered(words, is_boilerplate)

  if words.size < run_length { return words.is_empty() or is_boilerplate(hash_run(words)) }
  var covered = 0
  for at in 0..words.size - run_length + 1 {
    invariant every word in 0..words.size {
      (word < covered) == any done in 0..at {
        done <= word < done + 5 and is_boilerplate(hash_run(words[done..done + 5]))
      }
    }

    invariant 0 <= covered <= at + 4

    if covered < at { return false }
    if is_boilerplate(hash_run(words[at..at + run_length])) { covered = at + run_length }
  }

  covered == words.size
}

pub spec fn is_all_covered(words: [Word], is_boilerplate: pure fn(Run) -> Bool) -> Bool {
  if words.size < 5 { return words.is_empty() or is_boilerplate(hash_run(words)) }
  every word in 0..words.size {
    any at in 0..words.size - 4 {
      at <= word < at + 5 and is_boilerplate(hash_run(words[at..at + 5]))
    }
  }
}

// Whether the sentence has any word that isn't boilerplate.
pub spec fn Paragraph.has_own_word(
  self,
  number: Int,
  is_boilerplate: pure fn(Run) -> Bool,
) -> Bool {
  sentence = @sentences.get(number) else return false
  start = @start_of(number)
  any at in start..start + sentence.size { not @is_covered(at, is_boilerplate) }
}

spec fn Paragraph.start_of(self, number: Int) -> Int {
  require 0 <= number <= @sentences.size

  @sentences[..number].sum(sentence => sentence.size)
}

pub spec fn Paragraph.word_count(self) -> Int { @sentences.sum(sentence => sentence.size) }

// Whether the word is in a run of boilerplate, or in a short sentence of it.
pub spec fn Paragraph.is_covered(self, word: Int, is_boilerplate: pure fn(Run) -> Bool) -> Bool {
  opaque
  any at, run in @plain_runs() { at <= word < at + 5 and is_boilerplate(run) }
    or any number, sentence in @sentences {
      @start_of(number) <= word < @start_of(number) + sentence.size
        and sentence.size < 5
        and is_boilerplate(hash_run(sentence))
    }
}

const negations: List<Word> = [fnv.hash_64("not"), fnv.hash_64("no"), fnv.hash_64("never")]

pub fn is_negation(word: Word) -> Bool { negations.has(word) }

// A negation covers the next two words, as in "not yet decided" and "no longer open".
pub const negation_reach = 2

pub fn is_negated(sentence: [Word], at: Size) -> Bool {
  sentence[..at].last_items(negation_reach).any(word => is_negation(word))
}

fn hash_run(words: [Word]) -> Run {
  var hash: u64 = 0
  for word in words { hash = splitmix.mix(hash ^ word) }
  hash
}

pub fn split_sentences(text: Str) -> List<Str> {
  var sentences = List<Str>(), start = 0, is_ending = false
  for (at, char) in unicode.char_indices(text) {
    is_break = is_ending and char.is_space() and not is_abbreviation(text[start..at], text[at..])
    if is_break or char is '。' | '！' | '？' {
      end = at + char.utf8_size()
      sentences.push(unicode.trim(text[start..end]))
      start = end
    }

    is_ending = is_stop(char) or (is_ending and is_closer(char))
  }

  sentences.push(unicode.trim(text[start..]))
  sentences.filter(sentence => not sentence.is_empty())
}

const before_names: List<Text> = [
  "mr", "mrs", "ms", "mx", "dr", "prof", "st", "mt", "rev", "fr", "hon", "cllr", "sen", "rep",
  "gov", "gen", "col", "maj", "capt", "lt", "sgt", "det", "insp", "supt", "vs",
]

const before_numbers: List<Text> = [
  "jan", "feb", "mar", "apr", "jun", "jul", "aug", "sep", "sept", "oct", "nov", "dec", "no", "nos",
  "vol", "pp", "fig", "approx",
]

// Whether `before` ends in an initial or the like. A mistake either way can hide a changed word,
// but these seldom end a sentence, so it leans toward yes.
fn is_abbreviation(before: Str, after: Str) -> Bool {
  word = stopped_word(before) else return false
  is_single_letter(word)
    or before_names.has(word)
    or (before_numbers.has(word)
      and after.chars.first_where(char => not char.is_space()) is some('0'..='9'))
}

// Returns the word that the text ends in, if it has a full stop.
fn stopped_word(text: Str) -> Text? {
  unstopped = try text.strip_suffix(".")
  (_, last) = unicode.split_suffix_where(unstopped, char => role_of(char) is :in_word | :ignored)
  [word] = split_words(last) else return none
  word
}

fn is_single_letter(word: Str) -> Bool {
  word.char_count() == 1 and word.chars.all(char => unicode.is_letter(char))
}

fn split_parts(sentence: Str) -> List<Str> {
  var parts = List<Str>(), start = 0
  for (at, char) in unicode.char_indices(sentence) {
    if char.is_space()
        and stopped_word(sentence[start..at]) is some(word)
        and is_single_letter(word) {
      parts.push(sentence[start..at])
      start = at
    }
  }

  parts.push(sentence[start..])
  parts
}

// The full stops, question marks and exclamation marks of every script, as pairs of first and last.
const stops: List<Int> = unicode.property_ranges("Sentence_Terminal") else panic("it's in Unicode")

pub fn is_stop(char: Char) -> Bool {
  if char.utf8_size() == 1 { return char is '.' | '!' | '?' }
  char == '…' or stops.chunks(2).any(range => range is [first, last] and first <= Int(char) <= last)
}

// Which quote closes depends on the language, as in „Ja.“ and »Ja.«.
pub fn is_closer(char: Char) -> Bool {
  char is '"' | '\'' | '\u{ff02}' | '\u{ff07}'
    or unicode.category(char) is :close_punctuation | :final_punctuation | :initial_punctuation
    or unicode.is_default_ignorable(char)
}

type Role = in_word | whole_word | ignored | gap

fn role_of(char: Char) -> Role {
  if char is 'a'..='z' | '0'..='9' { return :in_word }
  if char is '\'' | '’' or unicode.is_default_ignorable(char) { return :ignored }

  match unicode.category(char).label[0] {
    'L' => if is_written_without_spaces(char) { :whole_word } else { :in_word }
    'M' | 'N' => :in_word
    'S' => :whole_word  // so that $5 and £5 differ
    else => :gap
  }
}

fn is_written_without_spaces(char: Char) -> Bool {
  unicode.script(char) is :han | :hiragana | :katakana | :thai | :lao | :khmer | :myanmar
}

fn split_words(sentence: Str) -> List<Text> {
  chars = unicode.fold_full(unicode.nfkc(sentence)).char_list()
  var words = List<Text>(), word = ""
  for at, char in chars {
    is_in_number = char is '.' | ','
      and 0 < at < chars.size - 1
      and chars[at - 1].is_digit()
      and chars[at + 1].is_digit()

    match if is_in_number { Role.in_word } else { role_of(char) } {
      :in_word => word.push_char(char)
      :whole_word => words.extend([replace(edit word, ""), "{char}"])
      :gap => words.push(replace(edit word, ""))
      :ignored => {}
    }
  }

  words.push(word)
  words.retain(each => not each.is_empty())
  words
}
