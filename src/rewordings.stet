// Judges whether a later version has reworded a sentence. Without this, someone who read an update
// would then be shown what it replaced as news.
import ./novelty_rules { is_late_reprint }
import ./readers { Reader }
import ./sentences { Boilerplate, head_size, Sentence, sentence_at }
import ./trims { is_repeat_or_trim }
import ./versions { Version }
import ./wording { Paragraph, Word }

// Whether `other` has a later wording of this sentence of `source`. `tails` are the whole sentences
// that have been read, and that may come off its end.
pub fn supersedes(
  other: Version,
  sentence: Sentence,
  tails: [List<Word>],
  source: Version,
  reader: Reader,
) -> Bool {
  claim if result {
    other.id > source.id or any carried in source.old_sentences {
      carried.words == sentence.words and other.id > carried.since
    }
  }

  claim if result and every carried in source.old_sentences { carried.words != sentence.words } {
    other.id > source.id and not is_late_reprint(other, source, reader)
  }

  written_in = source.first_to_have(sentence.words)
  if other.id <= written_in { return false }
  any_rewording(other.paragraphs, sentence, tails, reader.state, (at, number, rewording) => {
    is_later = other.first_to_have(other.paragraphs[at].sentences[number]) > written_in
    if not is_later or is_repeat_or_trim(rewording, source.paragraphs) { return false }

    // Within one title the later wording wins, even if it goes back to an old one.
    other.title == source.title or not is_reprinted(other, at, number, written_in, reader)
  })
}

// Whether one of the version's sentences only reprints what the story had before `article`. So do
// its top lines and boilerplate, if all the rest does.
fn is_reprinted(version: Version, at: Size, number: Size, article: Str, reader: Reader) -> Bool {
  if reader.story_had_before(sentence_at(version.paragraphs, at, number), article) { return true }
  if at >= version.top_lines
      and version.paragraphs[at]
        .own_sentence_numbers(run => reader.state.is_boilerplate(run))
        .has(number) {
    return false
  }

  every position in version.top_lines..version.paragraphs.size {
    version.paragraphs[position]
      .own_sentence_numbers(run => reader.state.is_boilerplate(run))
      .all(own => reader.story_had_before(sentence_at(version.paragraphs, position, own), article))
  }
}

// Tries each sentence of these paragraphs that's much like this one. `is_wanted` is given its
// paragraph's position, its number, and as much of it as is alike.
inline fn any_rewording(
  paragraphs: [Paragraph],
  sentence: Sentence,
  tails: [List<Word>],
  boilerplate: any Boilerplate,
  is_wanted: pure fn(Size, Size, Sentence) -> Bool,
) -> Bool {
  (whole, head) = (Gist(sentence.words), Gist(sentence.head(tails, boilerplate).words))
  for at, paragraph in paragraphs {
    for number, words in paragraph.sentences {
      kept = head_size(words, paragraph.parts_of(number), tails, boilerplate)
      size = rewording_size(words, kept, whole, head) else continue
      if is_wanted(at, number, sentence_at(paragraphs, at, number).first_words(size)) {
        return true
      }
    }
  }

  false
}

// Returns how much of `later` rewords a sentence: its head, of `kept` words, or all of it. If both
// have tails, only their heads are compared, or the same footer would make any two alike.
fn rewording_size(later: [Word], kept: Size, whole: Gist, head: Gist) -> Size? {
  if head.is_reworded_by(later[..kept]) { return kept }
  has_one_tail = (kept < later.size) != (head.size < whole.size)
  if has_one_tail and whole.is_reworded_by(later) { later.size } else { none }
}

// A sentence's words in any order, and how many it has in all.
data Gist { words: Set<Word>, size: Size }

fn Gist.new(words: [Word]) -> Gist { Gist { words: Set.of(words), size: words.size } }

fn Gist.is_reworded_by(self, later: [Word]) -> Bool {
  later.count(word => @words.has(word)) * 3 >= max(later.size, @size) * 2
}
