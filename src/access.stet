// Which articles a caller may read.
import error
import server/http { SignedIn }
import ./state { Article, editor_role, State }

pub fn is_available(state: State, subscriber: Str, id: Str, article: Article) -> Bool {
  claim result
    == (state.subscriptions.row((subscriber, article.title)) is not none
      and state.withdrawals.row(id) is none)

  state.subscriptions.has((subscriber, article.title)) and not state.is_withdrawn(id)
}

// Editors read everything. Anyone else gets 404 for an article that isn't available to them.
pub fn article(state: State, caller: SignedIn<Text>, id: Str) -> Article {
  claim if succeeds {
    caller.role >= editor_role or is_available(state, caller.id, id, result)
  }

  found = error.found(state.articles.get(id))
  if caller.role < editor_role and not is_available(state, caller.id, id, found) {
    fail error.not_found()
  }

  found
}
