// Tells reprints, excerpts, updates and corrections apart.
import ./cards { fullness }
import ./matching { Fingerprint, likeness }
import ./novelty { has_news, is_unseen, new_paragraphs, Version }
import ./wording { Run }

pub type Kind = original | reprint | excerpt | update | correction

// `source` is the version that this one corrects, or else the earlier one that it's most like.
pub data Origin { kind: Kind, source: Text? }

// Takes a story's versions, oldest first, and the id of the article that each corrects, if any.
pub fn origins(
  versions: [Version],
  corrected: [Text?],
  is_boilerplate: pure fn(Run) -> Bool,
) -> List<Origin> {
  prints = versions.map(version => Fingerprint(version.paragraphs, is_boilerplate))
  List.filled_by(versions.size, at => {
    if corrected[at] is not none { return Origin { kind: :correction, source: corrected[at] } }
    closest = prints[..at].find_max_by(earlier => likeness(earlier, prints[at]))
      else return Origin { kind: :original, source: none }

    source = versions[closest]
    Origin { kind: kind_of(versions[at], source, is_boilerplate), source: source.id }
  })
}

// An update has something new for a reader of its source. A reprint keeps at least two thirds.
fn kind_of(version: Version, source: Version, is_boilerplate: pure fn(Run) -> Bool) -> Kind {
  claim if result is :update {
    any at, paragraph in version.paragraphs {
      at >= version.top_lines and is_unseen(paragraph, [source])
    }
  }

  claim if has_news(version, [source], is_boilerplate) { result is :update }

  if not new_paragraphs(version, [source], is_boilerplate).is_empty() { return :update }
  is_most = fullness(version, is_boilerplate) * 3 >= fullness(source, is_boilerplate) * 2
  if is_most { :reprint } else { :excerpt }
}
