// Decides which of an article's paragraphs are new to someone who has read other versions of it.
import ./novelty_rules {
  has_news, head_of, hides_nothing, is_latest, is_latest_but_for_reprints, is_read, is_unseen,
  must_be_shown, outlasts_reprints,
}
import ./rewordings { supersedes }
import ./sentences { Sentence, sentence_at }
import ./trim_rules { has_word }
import ./trims { is_repeat_or_trim_but_for_tails }
import ./versions { Version }
import ./wording { Run }

// Returns their positions, in order, or nothing if they're all top lines. `had_before` says
// whether a sentence only repeats or trims what the story had before the article with some id.
pub fn new_paragraphs(
  version: Version,
  seen: [Version],
  is_boilerplate: pure fn(Run) -> Bool,
  had_before: pure fn(Sentence, Str) -> Bool,
) -> List<Size> {
  claim every at in result { is_unseen(version.paragraphs, at, seen, is_boilerplate) }

  claim every at in 0..version.paragraphs.size {
    if is_new(version, at, seen, is_boilerplate, had_before) returns true {
      result.has(at) or (at < version.top_lines and result.is_empty())
    }
  }

  claim result.is_empty() or any at in result { at >= version.top_lines }

  claim if has_news(version, seen, is_boilerplate) { not result.is_empty() }
  claim result.is_empty() or hides_nothing(result, version, seen, is_boilerplate)

  // A late reprint hides nothing.
  claim every at in version.top_lines..version.paragraphs.size {
    if outlasts_reprints(version, at, seen, is_boilerplate, had_before) { result.has(at) }
  }

  // Working upward spares a search for the top lines of each version that has no other news.
  var found = List<Size>()
  for at in reverse 0..version.paragraphs.size {
    invariant every done in at..version.paragraphs.size {
      if must_be_shown(version, done, seen, is_boilerplate) { found.has(done) }
    }

    invariant every done in at..version.paragraphs.size {
      if is_new(version, done, seen, is_boilerplate, had_before) returns true { found.has(done) }
    }

    invariant every done in at..version.paragraphs.size {
      if outlasts_reprints(version, done, seen, is_boilerplate, had_before) { found.has(done) }
    }

    if at < version.top_lines and found.is_empty() { break }
    if is_new(version, at, seen, is_boilerplate, had_before) { found.push(at) }
  }

  found.reversed()
}

fn is_new(
  version: Version,
  at: Size,
  seen: [Version],
  is_boilerplate: pure fn(Run) -> Bool,
  had_before: pure fn(Sentence, Str) -> Bool,
) -> Bool {
  claim if result { is_unseen(version.paragraphs, at, seen, is_boilerplate) }

  claim if must_be_shown(version, at, seen, is_boilerplate) { result }
  claim if outlasts_reprints(version, at, seen, is_boilerplate, had_before) { result }

  paragraph = version.paragraphs[at]
  if seen.last_where(other => other.paragraphs.has(paragraph)) is not none { return false }
  paragraph.own_sentences(is_boilerplate).any(number => {
    not is_known(
      sentence_at(version.paragraphs, at, number),
      version,
      seen,
      is_boilerplate,
      had_before,
    )
  })
}

// The latest version that was read is the likeliest to have the sentence, so it's tried first.
fn is_known(
  sentence: Sentence,
  version: Version,
  seen: [Version],
  is_boilerplate: pure fn(Run) -> Bool,
  had_before: pure fn(Sentence, Str) -> Bool,
) -> Bool {
  claim if is_read(sentence, seen, is_boilerplate) { result }
  claim if result and is_latest(sentence.words, version, seen) {
    is_read(sentence, seen, is_boilerplate)
  }

  claim if result and is_latest(sentence.words, version, seen) {
    every word in head_of(sentence, seen, is_boilerplate).words {
      any other in seen {
        any read in other.paragraphs { has_word(read, word) }
      }
    }
  }

  claim if result
      and is_latest_but_for_reprints(sentence.words, version, seen, is_boilerplate, had_before) {
    is_read(sentence, seen, is_boilerplate)
  }

  tails = seen.flat_map(other => sentence.tails_in(other.paragraphs))
  head = sentence.head(tails, is_boilerplate)
  for other in reverse seen {
    if is_repeat_or_trim_but_for_tails(sentence, head, other.paragraphs) { return true }
    if supersedes(other, sentence, tails, version, is_boilerplate, had_before) { return true }
  }

  false
}
