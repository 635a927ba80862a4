// Proves that what others take, have read or have muted makes no difference to what a subscriber is
// sent. `cards_ignore_others` in proofs/feed.stet does the same for the feed. Nothing calls this
// code.
import error
import server/http { SignedIn }
import ./access
import ./state { Article, State }

// Whether the two states are the same, apart from other people's titles, reads and mutes.
pub spec fn differ_only_for_others(a: State, b: State, viewer: Str) -> Bool {
  differ_only_for_others_or_in_mutes(a, b, viewer)
    and every id: Text { a.mutes.row((viewer, id)) == b.mutes.row((viewer, id)) }
}

// Here the viewer's own mutes may differ too.
pub spec fn differ_only_for_others_or_in_mutes(a: State, b: State, viewer: Str) -> Bool {
  identical(a, State { ..b, subscriptions: a.subscriptions, reads: a.reads, mutes: a.mutes })
    and every id: Text {
      a.subscriptions.row((viewer, id)) == b.subscriptions.row((viewer, id))
        and a.reads.row((viewer, id)) == b.reads.row((viewer, id))
    }
}

// A refusal could give something away too.
type Fetched = found(Article) | refused(error.Error)

fn fetch(state: State, viewer: SignedIn<Text>, id: Str) -> Fetched fails nothing {
  :found(access.article(state, viewer, id) catch refusal { return :refused(refusal) })
}

// The viewer's own mutes make no difference to this either.
pub proof fn access_ignores_others(a: State, b: State, viewer: SignedIn<Text>, id: Str) {
  require differ_only_for_others_or_in_mutes(a, b, viewer.id)
  claim identical(fetch(a, viewer, id), fetch(b, viewer, id))
}

pub proof fn titles_ignore_others(a: State, b: State, viewer: Str) {
  require differ_only_for_others(a, b, viewer)
  claim if a.titles_taken_by(viewer) returns ours {
    if b.titles_taken_by(viewer) returns theirs { ours == theirs }
  }

  if a.titles_taken_by(viewer) returns ours {
    if b.titles_taken_by(viewer) returns theirs {
      same_members_sorted(ours, theirs, (x, y) => x < y)
    }
  }
}
