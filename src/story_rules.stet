// The terms that the claims in stories.stet use, which say from the stored rows which articles
// belong together.
import ./match_rules { articles_match }
import ./matching { Probe }
import ./state { State }
import ./top_lines

// Whether two stored articles match by NOTES.md's rules, with their top lines or without.
pub spec fn should_match(state: State, a: Str, b: Str) -> Bool {
  not are_corrections(state, a, b)
    and state.wordings.row(a) is some(ours)
    and state.bodies.row(a) is some(our_text)
    and state.wordings.row(b) is some(theirs)
    and state.bodies.row(b) is some(their_text)
    and articles_match(
      ours.paragraphs,
      top_lines.plain_count(our_text.paragraphs, ours.paragraphs),
      theirs.paragraphs,
      top_lines.plain_count(their_text.paragraphs, theirs.paragraphs),
      run => state.is_boilerplate(run),
    )
}

spec fn are_corrections(state: State, a: Str, b: Str) -> Bool {
  state.corrections.row(a) is not none and state.corrections.row(b) is not none
}

pub spec fn is_probe_for(state: State, id: Str, probe: Probe) -> Bool {
  state.wordings.row(id) is some(wording)
    and state.bodies.row(id) is some(body)
    and probe.is_of(
      wording.paragraphs,
      top_lines.plain_count(body.paragraphs, wording.paragraphs),
      run => state.is_boilerplate(run),
    )
}

pub spec fn is_matched(state: State, older: Str, newer: Str) -> Bool {
  state.matches.row((older, newer)) is not none and not are_corrections(state, older, newer)
}

pub spec fn is_linked(state: State, older: Str, newer: Str) -> Bool {
  is_matched(state, older, newer) or state.joins.row((older, newer)) is not none
}

// Whether no chain or link leads out of this set of articles. Its corrections may share any text
// with those outside it.
pub spec fn stands_alone(state: State, set: Set<Text>) -> Bool {
  every id: Text { set.has(id) == set.has(state.original_row(id)) } and every pair: (Text, Text) {
    if is_linked(state, pair.0, pair.1) { set.has(pair.0) == set.has(pair.1) }
  }
}

pub spec fn are_separated(state: State, a: Str, b: Str) -> Bool {
  state.separations.row((a, b)) is not none or state.separations.row((b, a)) is not none
}

// Whether something in one article's story has been separated from something in the other's.
pub spec fn is_blocked(state: State, a: Str, b: Str) -> Bool {
  any x: Text {
    any y: Text {
      are_separated(state, x, y)
        and state.story_row(x) == state.story_row(a)
        and state.story_row(y) == state.story_row(b)
    }
  }
}

// Whether each of these articles is in one story with all that it matches or has been joined to,
// except where a separation forbids it.
pub spec fn follows_links(state: State, ids: [Text]) -> Bool {
  every pair: (Text, Text) {
    if is_linked(state, pair.0, pair.1) and (ids.has(pair.0) or ids.has(pair.1)) {
      state.story_row(pair.0) == state.story_row(pair.1) or is_blocked(state, pair.0, pair.1)
    }
  }
}

// Whether each article is in its original's story afterward, if it was before or either is named.
pub spec fn rejoins_chains(before: State, after: State, named: [Text]) -> Bool {
  every id: Text {
    if before.is_with_original(id) or named.has(id) or named.has(before.original_row(id)) {
      after.is_with_original(id)
    }
  }
}
