// Tells reprints, excerpts, updates and corrections apart.
import ./cards { fullness }
import ./matching { Fingerprint }
import ./novelty { new_paragraphs }
import ./novelty_rules { is_unseen, must_bring_back }
import ./overlaps { Overlaps }
import ./readers { Reader }
import ./state { State }
import ./versions { Version }

pub type Kind = original | reprint | excerpt | update | correction

// `source` is the version that this one corrects, or else the earlier one that it's most like.
pub data Origin { kind: Kind, source: Text? }

// `corrected` has, for each of a story's versions, oldest first, the id of the article that it
// corrects, if any. They're loaded as they're needed, since a long story's don't fit in a request.
pub fn origins(state: State, corrected: [Text?], load: fn(Size) -> Version) -> List<Origin> {
  var found = List<Origin>(), earlier = Overlaps()
  for at in 0..corrected.size {
    version = load(at)
    runs = Fingerprint(version.paragraphs, run => state.is_boilerplate(run)).runs
    if corrected[at] is not none {
      found.push(Origin { kind: :correction, source: corrected[at] })
    } else if earlier.closest(runs) is some(closest) {
      source = load(closest)
      found.push(Origin { kind: kind_of(state, version, source), source: source.id })
    } else {
      found.push(Origin { kind: :original, source: none })
    }

    earlier.add(runs)
  }

  found
}

// An update has something new for a reader of its source. A reprint keeps at least two thirds.
fn kind_of(state: State, version: Version, source: Version) -> Kind {
  claim if result is :update {
    any at in 0..version.paragraphs.size {
      at >= version.top_lines
        and is_unseen(version.paragraphs, at, Reader { state, seen: [source] })
    }
  }

  claim if must_bring_back(version, Reader { state, seen: [source] }) { result is :update }

  // The source is the older, so it rewords nothing, whatever else the story had.
  if not new_paragraphs(version, Reader { state, seen: [source] }).is_empty() { return :update }

  is_most = fullness(version, state) * 3 >= fullness(source, state) * 2
  if is_most { :reprint } else { :excerpt }
}
