// Lemmas for feed.stet.
part of feed

proof fn filter_keeps_order(ids: [Text], is_kept: fn(Text) -> Bool) {
  require ids.strictly_sorted((a, b) => a < b)
  claim ids.filter(is_kept).strictly_sorted((a, b) => a < b)
}

proof fn same_available(a: State, b: State, viewer: Str, story: Str) {
  require differ_only_for_others(a, b, viewer)
  claim if available_versions(a, viewer, story) returns ours {
    if available_versions(b, viewer, story) returns theirs { ours == theirs }
  }

  if available_versions(a, viewer, story) returns ours {
    if available_versions(b, viewer, story) returns theirs {
      same_members_sorted(ours, theirs, (x, y) => x < y)
    }
  }
}

proof fn same_seen(a: State, b: State, viewer: Str, story: Str) {
  require differ_only_for_others(a, b, viewer)
  claim if seen_versions(a, viewer, story) returns ours {
    if seen_versions(b, viewer, story) returns theirs { ours == theirs }
  }

  if seen_versions(a, viewer, story) returns ours {
    if seen_versions(b, viewer, story) returns theirs {
      same_members_sorted(ours, theirs, (x, y) => x < y)
    }
  }
}

// What others take or have read makes no difference to whether a story has a card, or what it
// shows.
pub proof fn cards_ignore_others(a: State, b: State, viewer: Str, story: Str) {
  require differ_only_for_others(a, b, viewer)
  claim if card_for(a, viewer, story) returns ours {
    if card_for(b, viewer, story) returns theirs { ours == theirs }
  }

  same_available(a, b, viewer, story)
  same_seen(a, b, viewer, story)
}
