// Judges whether a later version has reworded a sentence.
import ./novelty_rules { is_late_reprint }
import ./sentences { head_size, Sentence, sentence_at }
import ./trims { is_repeat_or_trim }
import ./versions { Version }
import ./wording { Run, Word }

// Whether this version rewrote the sentence with a later one. Otherwise someone who read an
// update would then be shown what it replaced as news.
pub fn supersedes(
  version: Version,
  sentence: Sentence,
  tails: [List<Word>],
  source: Version,
  is_boilerplate: pure fn(Run) -> Bool,
  had_before: pure fn(Sentence, Str) -> Bool,
) -> Bool {
  claim if result {
    version.id > source.id or any carried in source.old_sentences {
      carried.words == sentence.words and version.id > carried.since
    }
  }

  claim if result and every carried in source.old_sentences { carried.words != sentence.words } {
    version.id > source.id and not is_late_reprint(version, source, is_boilerplate, had_before)
  }

  written_in = source.first_to_have(sentence.words)
  if version.id <= written_in { return false }
  (whole, head) = (Gist(sentence.words), Gist(sentence.head(tails, is_boilerplate).words))
  for at, paragraph in version.paragraphs {
    for number, words in paragraph.sentences {
      kept = head_size(words, paragraph.parts_of(number), tails, is_boilerplate)
      size = rewording_size(words, kept, whole, head) else continue
      later = sentence_at(version.paragraphs, at, number).first_words(size)
      if version.first_to_have(words) <= written_in or is_repeat_or_trim(later, source.paragraphs) {
        continue
      }

      if version.title == source.title { return true }
      if not is_reprinted(version, at, number, written_in, is_boilerplate, had_before) {
        return true
      }
    }
  }

  false
}

// Whether one of this version's sentences only reprints what the story had before `article`. So do
// its top lines and boilerplate, if all the rest does.
fn is_reprinted(
  version: Version,
  at: Size,
  number: Size,
  article: Str,
  is_boilerplate: pure fn(Run) -> Bool,
  had_before: pure fn(Sentence, Str) -> Bool,
) -> Bool {
  if had_before(sentence_at(version.paragraphs, at, number), article) { return true }
  if at >= version.top_lines and version.paragraphs[at].own_sentences(is_boilerplate).has(number) {
    return false
  }

  every position in version.top_lines..version.paragraphs.size {
    version.paragraphs[position].own_sentences(is_boilerplate)
      .all(own => had_before(sentence_at(version.paragraphs, position, own), article))
  }
}

// A sentence's words in any order, and how many it has in all.
data Gist { words: Set<Word>, size: Size }

fn Gist.new(words: [Word]) -> Gist { Gist { words: Set.of(words), size: words.size } }

fn Gist.is_reworded_by(self, later: [Word]) -> Bool {
  later.count(word => @words.has(word)) * 3 >= max(later.size, @size) * 2
}

// Returns how much of `later` rewords a sentence: its head, of `kept` words, or all of it. If both
// have tails, only their heads are compared, or the same footer would make any two alike.
fn rewording_size(later: [Word], kept: Size, whole: Gist, head: Gist) -> Size? {
  if head.is_reworded_by(later[..kept]) { return kept }
  has_one_tail = (kept < later.size) != (head.size < whole.size)
  if has_one_tail and whole.is_reworded_by(later) { later.size } else { none }
}
