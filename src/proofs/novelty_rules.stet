// Lemmas about the terms in novelty_rules.stet.
part of novelty_rules

pub proof fn same_news(
  version: Version,
  seen: [Version],
  f: pure fn(Run) -> Bool,
  g: pure fn(Run) -> Bool,
) {
  require every run: Run { f(run) == g(run) }
  claim has_news(version, seen, f) == has_news(version, seen, g)
  claim every shown: List<Int> {
    hides_nothing(shown, version, seen, f) == hides_nothing(shown, version, seen, g)
  }

  prove every at in 0..version.paragraphs.size {
    must_be_shown(version, at, seen, f) == must_be_shown(version, at, seen, g)
  } by {
    still_shown(version, at, seen, f, g)
    still_shown(version, at, seen, g, f)
  }
}

proof fn still_shown(
  version: Version,
  at: Int,
  seen: [Version],
  f: pure fn(Run) -> Bool,
  g: pure fn(Run) -> Bool,
) {
  require 0 <= at < version.paragraphs.size
  require every run: Run { f(run) == g(run) }
  claim if must_be_shown(version, at, seen, f) { must_be_shown(version, at, seen, g) }

  paragraph = version.paragraphs[at]
  prove every number in 0..paragraph.sentences.size {
    paragraph.own_words_in(number, f) == paragraph.own_words_in(number, g)
  }

  prove every number in 0..paragraph.sentences.size {
    sentence = plain_sentence(version.paragraphs, at, number)
    head_of(sentence, seen, f) == head_of(sentence, seen, g)
  } by {
    same_head_of(plain_sentence(version.paragraphs, at, number), seen, f, g)
  }

  prove if has_unread_sentence(
    version,
    at,
    seen,
    f,
    sentence => is_latest(sentence, version, seen),
  ) {
    has_unread_sentence(version, at, seen, g, sentence => is_latest(sentence, version, seen))
  }

  prove if has_fresh_word(version, at, seen, f) { has_fresh_word(version, at, seen, g) }
}

proof fn same_head_of(
  sentence: Sentence,
  seen: [Version],
  f: pure fn(Run) -> Bool,
  g: pure fn(Run) -> Bool,
) {
  require every run: Run { f(run) == g(run) }
  claim head_of(sentence, seen, f) == head_of(sentence, seen, g)

  same_head(
    sentence.words,
    sentence.part_starts,
    seen.flat_map(other => sentence.tails_in(other.paragraphs)),
    f,
    g,
  )
}
