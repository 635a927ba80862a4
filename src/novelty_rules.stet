// The terms that the claims in novelty.stet use, which say what a reader has seen of a story, and
// what mustn't be hidden from them.
//
// They bound a card from both sides. It may show a paragraph only if that `is_unseen`, and has to
// show one that `must_be_shown`. Between the two are boilerplate, and older sentences that a later
// version may have reworded.
import ./readers { Reader }
import ./sentences { plain_head_size, plain_sentence, Sentence }
import ./trim_rules { has_word, is_read_among }
import ./versions { Version }
import ./wording { Paragraph, Word }

// Whether the paragraph has a sentence that wasn't read, and isn't a trim of one that was.
pub spec fn is_unseen(paragraphs: [Paragraph], at: Int, reader: Reader) -> Bool {
  paragraph = paragraphs.get(at) else return false
  every other in reader.seen { not other.paragraphs.has(paragraph) }
    and any number in 0..paragraph.sentences.size {
      not is_read(plain_sentence(paragraphs, at, number), reader)
    }
}

pub spec fn is_read(sentence: Sentence, reader: Reader) -> Bool {
  any other in reader.seen {
    is_read_among(sentence, other.paragraphs)
      or is_read_among(head_of(sentence, reader), other.paragraphs)
  }
}

// What's left of the sentence without any whole ones that were read, or boilerplate, on its end.
pub spec fn head_of(sentence: Sentence, reader: Reader) -> Sentence {
  tails = reader.seen.flat_map(other => sentence.tails_in(other.paragraphs))
  size = plain_head_size(sentence.words, sentence.part_starts, tails, reader.state)
  Sentence { ..sentence, words: sentence.words[..size] }
}

// Whether the version has something below its top lines that mustn't be hidden.
pub spec fn must_bring_back(version: Version, reader: Reader) -> Bool {
  any at in 0..version.paragraphs.size {
    at >= version.top_lines and must_be_shown(version, at, reader)
  }
}

// Whether these positions leave out nothing that must be shown.
pub spec fn hides_nothing(shown: [Int], version: Version, reader: Reader) -> Bool {
  every at in 0..version.paragraphs.size {
    if must_be_shown(version, at, reader) { shown.has(at) }
  }
}

// A word that the reader has never seen is named too, in case the rule for trims should allow one.
pub spec fn must_be_shown(version: Version, at: Int, reader: Reader) -> Bool {
  has_unread_sentence(version, at, reader, sentence => is_latest(sentence, version, reader.seen))
    or has_fresh_word(version, at, reader)
}

// Whether the paragraph has a sentence that isn't boilerplate, that nothing can have reworded, and
// that was neither read word for word, nor is a trim of one.
spec fn has_unread_sentence(
  version: Version,
  at: Int,
  reader: Reader,
  is_too_late_to_reword: fn([Word]) -> Bool,
) -> Bool {
  paragraph = version.paragraphs.get(at) else return false
  every other in reader.seen { not other.paragraphs.has(paragraph) }
    and any number, sentence in paragraph.sentences {
      paragraph.has_own_word(number, run => reader.state.is_boilerplate(run))
        and is_too_late_to_reword(sentence)
        and not is_read(plain_sentence(version.paragraphs, at, number), reader)
    }
}

pub spec fn has_fresh_word(version: Version, at: Int, reader: Reader) -> Bool {
  paragraph = version.paragraphs.get(at) else return false
  any number, sentence in paragraph.sentences {
    paragraph.has_own_word(number, run => reader.state.is_boilerplate(run))
      and is_latest(sentence, version, reader.seen)
      and any word in head_of(plain_sentence(version.paragraphs, at, number), reader).words {
        every other in reader.seen {
          every read in other.paragraphs { not has_word(read, word) }
        }
      }
  }
}

// Whether the version is later than all that were read, and so is any article that it carries this
// sentence over from.
pub spec fn is_latest(sentence: [Word], version: Version, seen: [Version]) -> Bool {
  every other in seen {
    other.id <= version.id and every carried in version.old_sentences {
      if carried.words == sentence { other.id <= carried.since }
    }
  }
}

// Whether the paragraph has an unread sentence, and any later versions that were read are late
// reprints.
pub spec fn outlasts_reprints(version: Version, at: Int, reader: Reader) -> Bool {
  has_unread_sentence(version, at, reader, sentence => {
    is_latest_but_for_reprints(sentence, version, reader)
  })
}

// Whether this version wrote the sentence, and any later ones that were read are late reprints.
pub spec fn is_latest_but_for_reprints(sentence: [Word], version: Version, reader: Reader) -> Bool {
  opaque
  every carried in version.old_sentences { carried.words != sentence }
    and every other in reader.seen {
      other.id <= version.id or is_late_reprint(other, version, reader)
    }
}

// Whether `other` is in another title, and says nothing that the story didn't have before
// `version`, outside its top lines and boilerplate.
pub spec fn is_late_reprint(other: Version, version: Version, reader: Reader) -> Bool {
  other.title != version.title and every at in other.top_lines..other.paragraphs.size {
    every number in 0..other.paragraphs[at].sentences.size {
      if other.paragraphs[at].has_own_word(number, run => reader.state.is_boilerplate(run)) {
        reader.story_had_before(plain_sentence(other.paragraphs, at, number), version.id)
      }
    }
  }
}
