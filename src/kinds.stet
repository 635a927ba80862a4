// Tells reprints, excerpts, updates and corrections apart.
import ./cards { fullness }
import ./matching { Fingerprint }
import ./novelty { new_paragraphs }
import ./novelty_rules { has_news, is_unseen }
import ./overlaps { Overlaps }
import ./versions { Version }
import ./wording { Run }

pub type Kind = original | reprint | excerpt | update | correction

// `source` is the version that this one corrects, or else the earlier one that it's most like.
pub data Origin { kind: Kind, source: Text? }

// `corrected` has, for each of a story's versions, oldest first, the id of the article that it
// corrects, if any. They're loaded as they're needed, since a long story's don't fit in a request.
pub fn origins(
  corrected: [Text?],
  load: fn(Size) -> Version,
  is_boilerplate: pure fn(Run) -> Bool,
) -> List<Origin> {
  var found = List<Origin>(), earlier = Overlaps()
  for at in 0..corrected.size {
    version = load(at)
    runs = Fingerprint(version.paragraphs, is_boilerplate).runs
    if corrected[at] is not none {
      found.push(Origin { kind: :correction, source: corrected[at] })
    } else if earlier.closest(runs) is some(closest) {
      source = load(closest)
      found.push(Origin { kind: kind_of(version, source, is_boilerplate), source: source.id })
    } else {
      found.push(Origin { kind: :original, source: none })
    }

    earlier.add(runs)
  }

  found
}

// An update has something new for a reader of its source. A reprint keeps at least two thirds.
fn kind_of(version: Version, source: Version, is_boilerplate: pure fn(Run) -> Bool) -> Kind {
  claim if result is :update {
    any at in 0..version.paragraphs.size {
      at >= version.top_lines and is_unseen(version.paragraphs, at, [source], is_boilerplate)
    }
  }

  claim if has_news(version, [source], is_boilerplate) { result is :update }

  // The source is the older, so it rewords nothing, whatever else the story had.
  if not new_paragraphs(version, [source], is_boilerplate, (_, _) => false).is_empty() {
    return :update
  }

  is_most = fullness(version, is_boilerplate) * 3 >= fullness(source, is_boilerplate) * 2
  if is_most { :reprint } else { :excerpt }
}
