// Decides what one story's card shows to one subscriber.
import ./novelty { is_unseen, new_paragraphs, Version }
import ./wording { Run }

// A position among the available versions, and positions among that version's paragraphs.
pub data Card { version: Size, paragraphs: List<Size> }

// `available` is oldest first, and `seen` is empty unless the subscriber has read the story.
pub fn choose(
  available: [Version],
  seen: [Version],
  is_boilerplate: pure fn(Run) -> Bool,
) -> Card? {
  claim if result is some(card) { card.version < available.size }

  // An unread story gets a card, with the whole of the fullest version.
  claim if seen.is_empty() and not available.is_empty() {
    result is some(card)
      and card.paragraphs == range_list(0, available[card.version].paragraphs.size)
      and every other in available {
        fullness(other, is_boilerplate) <= fullness(available[card.version], is_boilerplate)
      }
  }

  // A story that's been read comes back only with paragraphs that haven't been seen.
  claim if not seen.is_empty() and result is some(card) {
    not card.paragraphs.is_empty() and every at in card.paragraphs {
      at < available[card.version].paragraphs.size
        and is_unseen(available[card.version].paragraphs[at], seen)
    }
  }

  // It does come back if any version has something new, and in the fullest such version.
  claim every other in available {
    if not seen.is_empty() and not new_paragraphs(other, seen, is_boilerplate).is_empty() {
      result is some(card)
        and fullness(other, is_boilerplate) <= fullness(available[card.version], is_boilerplate)
    }
  }

  var best: Card? = none, most_words = 0
  for at, version in available {
    invariant if best is some(card) {
      card.version < at
        and most_words == fullness(available[card.version], is_boilerplate)
        and if seen.is_empty() {
          card.paragraphs == range_list(0, available[card.version].paragraphs.size)
        }
    }

    paragraphs = if seen.is_empty() {
      List.filled_by(version.paragraphs.size, position => Size(position))
    } else {
      new_paragraphs(version, seen, is_boilerplate)
    }

    if paragraphs.is_empty() and not seen.is_empty() { continue }

    // The later of two equally full versions wins, since it may be a correction.
    words = fullness(version, is_boilerplate)
    if best is none or words >= most_words {
      best = Card { version: at, paragraphs }
      most_words = words
    }
  }

  best
}

// The number of words, leaving out boilerplate.
pub fn fullness(version: Version, is_boilerplate: pure fn(Run) -> Bool) -> Int {
  version.paragraphs.sum(
    paragraph => paragraph.own_sentences(is_boilerplate).sum(sentence => sentence.size)
  )
}
