// Decides what one story's card shows to one subscriber.
part proofs/cards

import ./novelty { new_paragraphs }
import ./novelty_rules { has_news, hides_nothing, is_unseen, outlasts_reprints }
import ./sentences { head_size, plain_head_size, same_head, Sentence }
import ./versions { Version }
import ./wording { Paragraph, Run }

// A position among the available versions, and positions among that version's paragraphs.
pub data Card { version: Size, paragraphs: List<Size> }

// `available` is oldest first, and `seen` is empty unless the subscriber has read the story.
pub fn choose(
  available: [Version],
  seen: [Version],
  is_boilerplate: pure fn(Run) -> Bool,
  had_before: pure fn(Sentence, Str) -> Bool,
) -> Card? {
  claim if result is some(card) { card.version < available.size }

  // An unread story gets a card, with the whole of the fullest version.
  claim if seen.is_empty() and not available.is_empty() {
    result is some(card)
      and card.paragraphs == range_list(0, available[card.version].paragraphs.size)
      and every other in available {
        own_words(other.paragraphs, is_boilerplate)
          <= own_words(available[card.version].paragraphs, is_boilerplate)
      }
  }

  // A story that's been read comes back only with paragraphs that haven't been seen.
  claim if not seen.is_empty() and result is some(card) {
    not card.paragraphs.is_empty() and every at in card.paragraphs {
      is_unseen(available[card.version].paragraphs, at, seen, is_boilerplate)
    }
  }

  // Top lines alone never bring it back.
  claim if not seen.is_empty() and result is some(card) {
    any at in card.paragraphs { at >= available[card.version].top_lines }
  }

  // It does come back if any version has something new, and in the fullest such version.
  claim every other in available {
    if not seen.is_empty()
        and not new_paragraphs(other, seen, is_boilerplate, had_before).is_empty() {
      result is some(card)
        and own_words(other.paragraphs, is_boilerplate)
          <= own_words(available[card.version].paragraphs, is_boilerplate)
    }
  }

  claim every other in available {
    if has_news(other, seen, is_boilerplate) { result is not none }
  }

  claim if not seen.is_empty() and result is some(card) {
    hides_nothing(card.paragraphs, available[card.version], seen, is_boilerplate)
  }

  // A late reprint never hides another title's update.
  claim every other in available {
    every at in other.top_lines..other.paragraphs.size {
      if outlasts_reprints(other, at, seen, is_boilerplate, had_before) { result is not none }
    }
  }

  // The later of two equally full versions wins, since it may be a correction. Searching for news
  // is the slow part, so it's only done for a version that could win.
  var best: Card? = none, most_words = 0
  for at, version in reverse available {
    invariant if best is some(card) {
      card.version < available.size
        and most_words == own_words(available[card.version].paragraphs, is_boilerplate)
        and if seen.is_empty() {
          card.paragraphs == range_list(0, available[card.version].paragraphs.size)
        }
    }

    invariant best is not none or every done in at..available.size {
      every position in available[done].top_lines..available[done].paragraphs.size {
        not outlasts_reprints(available[done], position, seen, is_boilerplate, had_before)
      }
    }

    if best is not none and fullness(version, is_boilerplate) <= most_words { continue }
    paragraphs = if seen.is_empty() {
      List.filled_by(version.paragraphs.size, position => Size(position))
    } else {
      new_paragraphs(version, seen, is_boilerplate, had_before)
    }

    if paragraphs.is_empty() and not seen.is_empty() { continue }
    best = Card { version: at, paragraphs }
    most_words = fullness(version, is_boilerplate)
  }

  best
}

// The number of words, leaving out boilerplate.
pub fn fullness(version: Version, is_boilerplate: pure fn(Run) -> Bool) -> Int {
  claim result == own_words(version.paragraphs, is_boilerplate)

  version.paragraphs.sum(paragraph => count_own_words(paragraph, is_boilerplate))
}

fn count_own_words(paragraph: Paragraph, is_boilerplate: pure fn(Run) -> Bool) -> Int {
  claim result == own_words_of(paragraph, is_boilerplate)

  own = paragraph.own_sentences(is_boilerplate)
  var count = 0
  for at, number in own {
    invariant count
      == own[..at].sum(done => words_before_boilerplate(paragraph, done, is_boilerplate))

    count += head_size(paragraph.sentences[number], paragraph.parts_of(number), [], is_boilerplate)
  }

  count
}

pub spec fn own_words(paragraphs: [Paragraph], is_boilerplate: pure fn(Run) -> Bool) -> Int {
  paragraphs.sum(paragraph => own_words_of(paragraph, is_boilerplate))
}

// This leaves out whole sentences of boilerplate, and any that follows a single letter's stop.
spec fn own_words_of(paragraph: Paragraph, is_boilerplate: pure fn(Run) -> Bool) -> Int {
  opaque
  range_list(0, paragraph.sentences.size)
    .filter(number => paragraph.own_words_in(number, is_boilerplate) > 0)
    .sum(number => words_before_boilerplate(paragraph, number, is_boilerplate))
}

spec fn words_before_boilerplate(
  paragraph: Paragraph,
  number: Int,
  is_boilerplate: pure fn(Run) -> Bool,
) -> Int {
  words = paragraph.sentences.get(number) else return 0
  plain_head_size(words, paragraph.parts_of(number), [], is_boilerplate)
}
