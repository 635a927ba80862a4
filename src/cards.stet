// Decides what one story's card shows to one subscriber.
import ./novelty { new_paragraphs }
import ./novelty_rules { hides_nothing, is_unseen, must_bring_back, outlasts_reprints }
import ./readers { Reader }
import ./sentences { Boilerplate, head_size, plain_head_size }
import ./versions { Version }
import ./wording { Paragraph }

// What a card is to show: which of the available versions, and which of its paragraphs.
pub data Choice { version: Size, positions: List<Size> }

// `available` is oldest first, and the reader has seen nothing unless they've read the story.
pub fn choose(available: [Version], reader: Reader) -> Choice? {
  claim if result is some(choice) { choice.version < available.size }

  // An unread story gets a card, with the whole of the fullest version.
  claim if reader.seen.is_empty() and not available.is_empty() {
    result is some(choice)
      and choice.positions == range_list(0, available[choice.version].paragraphs.size)
      and every other in available {
        plain_fullness(other.paragraphs, reader.state)
          <= plain_fullness(available[choice.version].paragraphs, reader.state)
      }
  }

  // A story that's been read comes back only with paragraphs that haven't been seen.
  claim if not reader.seen.is_empty() and result is some(choice) {
    not choice.positions.is_empty() and every at in choice.positions {
      is_unseen(available[choice.version].paragraphs, at, reader)
    }
  }

  // Top lines alone never bring it back.
  claim if not reader.seen.is_empty() and result is some(choice) {
    any at in choice.positions { at >= available[choice.version].top_lines }
  }

  // It does come back if any version has something new, and in the fullest such version.
  claim every other in available {
    if not reader.seen.is_empty() and not new_paragraphs(other, reader).is_empty() {
      result is some(choice)
        and plain_fullness(other.paragraphs, reader.state)
          <= plain_fullness(available[choice.version].paragraphs, reader.state)
    }
  }

  claim every other in available {
    if must_bring_back(other, reader) { result is not none }
  }

  claim if not reader.seen.is_empty() and result is some(choice) {
    hides_nothing(choice.positions, available[choice.version], reader)
  }

  // A late reprint never hides another title's update.
  claim every other in available {
    every at in other.top_lines..other.paragraphs.size {
      if outlasts_reprints(other, at, reader) { result is not none }
    }
  }

  // The later of two equally full versions wins, since a word may have changed. Searching for
  // news is the slow part, so it's only done for a version that could win.
  var best: Choice? = none, most_words = 0
  for at, version in reverse available {
    invariant if best is some(choice) {
      choice.version < available.size
        and most_words == plain_fullness(available[choice.version].paragraphs, reader.state)
        and if reader.seen.is_empty() {
          choice.positions == range_list(0, available[choice.version].paragraphs.size)
        }
    }

    invariant best is not none or every done in at..available.size {
      every position in available[done].top_lines..available[done].paragraphs.size {
        not outlasts_reprints(available[done], position, reader)
      }
    }

    if best is not none and fullness(version, reader.state) <= most_words { continue }
    positions = if reader.seen.is_empty() {
      List.filled_by(version.paragraphs.size, position => Size(position))
    } else {
      new_paragraphs(version, reader)
    }

    if positions.is_empty() and not reader.seen.is_empty() { continue }
    best = Choice { version: at, positions }
    most_words = fullness(version, reader.state)
  }

  best
}

// The number of words, leaving out boilerplate.
pub fn fullness(version: Version, boilerplate: any Boilerplate) -> Int {
  claim result == plain_fullness(version.paragraphs, boilerplate)

  version.paragraphs.sum(paragraph => paragraph_fullness(paragraph, boilerplate))
}

fn paragraph_fullness(paragraph: Paragraph, boilerplate: any Boilerplate) -> Int {
  claim result == plain_paragraph_fullness(paragraph, boilerplate)

  own = paragraph.own_sentence_numbers(run => boilerplate.has_run(run))
  var count = 0
  for at, number in own {
    invariant count == own[..at].sum(done => words_before_boilerplate(paragraph, done, boilerplate))

    count += head_size(paragraph.sentences[number], paragraph.parts_of(number), [], boilerplate)
  }

  count
}

pub spec fn plain_fullness(paragraphs: [Paragraph], boilerplate: any Boilerplate) -> Int {
  paragraphs.sum(paragraph => plain_paragraph_fullness(paragraph, boilerplate))
}

// This leaves out whole sentences of boilerplate, and any that follows a single letter's stop.
spec fn plain_paragraph_fullness(paragraph: Paragraph, boilerplate: any Boilerplate) -> Int {
  opaque
  range_list(0, paragraph.sentences.size)
    .filter(number => paragraph.has_own_word(number, run => boilerplate.has_run(run)))
    .sum(number => words_before_boilerplate(paragraph, number, boilerplate))
}

spec fn words_before_boilerplate(
  paragraph: Paragraph,
  number: Int,
  boilerplate: any Boilerplate,
) -> Int {
  words = paragraph.sentences.get(number) else return 0
  plain_head_size(words, paragraph.parts_of(number), [], boilerplate)
}
