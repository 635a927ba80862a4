// Lemmas for feed.stet.
part of feed

proof fn filter_keeps_order(ids: [Text], is_kept: fn(Text) -> Bool) {
  require ids.strictly_sorted((a, b) => a < b)
  claim ids.filter(is_kept).strictly_sorted((a, b) => a < b)
}

proof fn same_available(a: State, b: State, viewer: Str, story: Str) {
  require differ_only_for_others_or_in_mutes(a, b, viewer)
  claim if available_versions(a, viewer, story) returns ours {
    if available_versions(b, viewer, story) returns theirs { ours == theirs }
  }

  if available_versions(a, viewer, story) returns ours {
    if available_versions(b, viewer, story) returns theirs {
      same_members_sorted(ours, theirs, (x, y) => x < y)
    }
  }
}

proof fn same_seen(a: State, b: State, viewer: Str, story: Str) {
  require differ_only_for_others_or_in_mutes(a, b, viewer)
  claim if seen_versions(a, viewer, story) returns ours {
    if seen_versions(b, viewer, story) returns theirs { ours == theirs }
  }

  if seen_versions(a, viewer, story) returns ours {
    if seen_versions(b, viewer, story) returns theirs {
      same_members_sorted(ours, theirs, (x, y) => x < y)
    }
  }
}

// What others take, have read or have muted makes no difference to whether a story has a card, or
// what it shows.
pub proof fn cards_ignore_others(a: State, b: State, viewer: Str, story: Str) {
  require differ_only_for_others(a, b, viewer)
  claim if card_for(a, viewer, story) returns ours {
    if card_for(b, viewer, story) returns theirs { ours == theirs }
  }

  same_available(a, b, viewer, story)
  same_seen(a, b, viewer, story)
}

// A story that isn't muted has the card that it would if the viewer had no mutes at all.
pub proof fn cards_ignore_other_stories_mutes(a: State, b: State, viewer: Str, story: Str) {
  require differ_only_for_others_or_in_mutes(a, b, viewer)
  require not has_muted(a, viewer, story) and not has_muted(b, viewer, story)
  claim if card_for(a, viewer, story) returns ours {
    if card_for(b, viewer, story) returns theirs { ours == theirs }
  }

  same_available(a, b, viewer, story)
  same_seen(a, b, viewer, story)
}

// A version with the same words, in the same order, as one that was read never brings the story
// back, unless it's a correction that's owed.
pub proof fn same_words_bring_nothing_back(
  state: State,
  viewer: Str,
  story: Str,
  id: Str,
  read: Str,
) {
  require has_seen(state, viewer, story, read)
  require state.wordings.row(id) is some(ours)
    and state.wordings.row(read) is some(theirs)
    and have_same_words(ours.paragraphs, theirs.paragraphs)
  claim if card_for(state, viewer, story) returns some(card) {
    card.article != id or card.status is not :new_paragraphs
  }

  paragraphs = state.wordings.row(id)?.paragraphs else []
  others = state.wordings.row(read)?.paragraphs else []
  prove every at in 0..paragraphs.size {
    every number in 0..paragraphs[at].sentences.size {
      is_read_among(plain_sentence(paragraphs, at, number), others)
    }
  } by {
    same_words_are_read(paragraphs, others, at, number)
  }
}
