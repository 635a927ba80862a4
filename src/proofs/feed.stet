// Lemmas for feed.stet.
part of feed

proof fn filter_keeps_order(ids: [Text], is_kept: fn(Text) -> Bool) {
  require ids.strictly_sorted((a, b) => a < b)
  claim ids.filter(is_kept).strictly_sorted((a, b) => a < b)
}

proof fn same_available(a: State, b: State, viewer: Str, story: Str) {
  require differ_only_for_others_or_in_mutes(a, b, viewer)
  claim if available_versions(a, viewer, story) returns ours {
    if available_versions(b, viewer, story) returns theirs { ours == theirs }
  }

  if available_versions(a, viewer, story) returns ours {
    if available_versions(b, viewer, story) returns theirs {
      same_members_sorted(ours, theirs, (x, y) => x < y)
    }
  }
}

proof fn same_seen(a: State, b: State, viewer: Str, story: Str) {
  require differ_only_for_others_or_in_mutes(a, b, viewer)
  claim if seen_versions(a, viewer, story) returns ours {
    if seen_versions(b, viewer, story) returns theirs { ours == theirs }
  }

  if seen_versions(a, viewer, story) returns ours {
    if seen_versions(b, viewer, story) returns theirs {
      same_members_sorted(ours, theirs, (x, y) => x < y)
    }
  }
}

// What others take, have read or have muted makes no difference to whether a story has a card, or
// what it shows.
pub proof fn cards_ignore_others(a: State, b: State, viewer: Str, story: Str) {
  require differ_only_for_others(a, b, viewer)
  claim if card_for(a, viewer, story) returns ours {
    if card_for(b, viewer, story) returns theirs { ours == theirs }
  }

  same_available(a, b, viewer, story)
  same_seen(a, b, viewer, story)
}

// A story that isn't muted has the card that it would if the viewer had no mutes at all.
pub proof fn cards_ignore_other_stories_mutes(a: State, b: State, viewer: Str, story: Str) {
  require differ_only_for_others_or_in_mutes(a, b, viewer)
  require not has_muted(a, viewer, story) and not has_muted(b, viewer, story)
  claim if card_for(a, viewer, story) returns ours {
    if card_for(b, viewer, story) returns theirs { ours == theirs }
  }

  same_available(a, b, viewer, story)
  same_seen(a, b, viewer, story)
}
