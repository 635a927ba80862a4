// Decides which of an article's paragraphs are new to someone who has read other versions of it.
import ./novelty_rules {
  has_fresh_word, head_of, hides_nothing, is_latest, is_latest_but_for_reprints, is_read, is_unseen,
  must_be_shown, must_bring_back, outlasts_reprints,
}
import ./readers { Reader }
import ./rewordings { supersedes }
import ./sentences { Sentence, sentence_at }
import ./trim_rules { has_word }
import ./trims { is_repeat_or_trim_but_for_tails }
import ./versions { Version }

// Returns their positions, in order, or nothing if they're all top lines.
pub fn new_paragraphs(version: Version, reader: Reader) -> List<Size> {
  claim every at in result { is_unseen(version.paragraphs, at, reader) }

  claim every at in 0..version.paragraphs.size {
    if is_new(version, at, reader) returns true {
      result.has(at) or (at < version.top_lines and result.is_empty())
    }
  }

  claim result.is_empty() or any at in result { at >= version.top_lines }

  claim if must_bring_back(version, reader) { not result.is_empty() }
  claim result.is_empty() or hides_nothing(result, version, reader)

  // A late reprint hides nothing.
  claim every at in version.top_lines..version.paragraphs.size {
    if outlasts_reprints(version, at, reader) { result.has(at) }
  }

  // Working upward spares a search for the top lines of each version that has no other news.
  var found = List<Size>()
  for at in reverse 0..version.paragraphs.size {
    invariant every done in at..version.paragraphs.size {
      if must_be_shown(version, done, reader) { found.has(done) }
    }

    invariant every done in at..version.paragraphs.size {
      if is_new(version, done, reader) returns true { found.has(done) }
    }

    invariant every done in at..version.paragraphs.size {
      if outlasts_reprints(version, done, reader) { found.has(done) }
    }

    if at < version.top_lines and found.is_empty() { break }
    if is_new(version, at, reader) { found.push(at) }
  }

  found.reversed()
}

fn is_new(version: Version, at: Size, reader: Reader) -> Bool {
  claim if result { is_unseen(version.paragraphs, at, reader) }

  claim if must_be_shown(version, at, reader) { result } by {
    cases has_fresh_word(version, at, reader)
  }

  claim if outlasts_reprints(version, at, reader) { result }

  paragraph = version.paragraphs[at]
  if reader.seen.last_where(other => other.paragraphs.has(paragraph)) is not none { return false }
  paragraph.own_sentence_numbers(run => reader.state.is_boilerplate(run)).any(number => {
    not is_known(sentence_at(version.paragraphs, at, number), version, reader)
  })
}

// The latest version that was read is the likeliest to have the sentence, so it's tried first.
fn is_known(sentence: Sentence, version: Version, reader: Reader) -> Bool {
  claim if is_read(sentence, reader) { result }
  claim if result and is_latest(sentence.words, version, reader.seen) { is_read(sentence, reader) }

  claim if result and is_latest(sentence.words, version, reader.seen) {
    every word in head_of(sentence, reader).words {
      any other in reader.seen {
        any read in other.paragraphs { has_word(read, word) }
      }
    }
  }

  claim if result and is_latest_but_for_reprints(sentence.words, version, reader) {
    is_read(sentence, reader)
  }

  tails = reader.seen.flat_map(other => sentence.tails_in(other.paragraphs))
  head = sentence.head(tails, reader.state)
  for other in reverse reader.seen {
    if is_repeat_or_trim_but_for_tails(sentence, head, other.paragraphs) { return true }
    if supersedes(other, sentence, tails, version, reader) { return true }
  }

  false
}
