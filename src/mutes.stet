// The routes by which a subscriber mutes articles, which keeps their stories out of the feed.
import json { Json }
import server/http { Request, Response, SignedIn }
import server/verbs { Verbs }
import ./access
import ./paging
import ./state { database, State }

pub fn add_routes(edit router: http.Router<Text>) {
  router.read("GET /mutes", list)

  // The audit log shows any parameter that's named `id`, and mutes are private.
  router.write("PUT /mutes/:article", add)
  router.write("DELETE /mutes/:article*", remove)
}

data MutePage { articles: List<Text>, next: Text? }
MutePage is Json { writes_null = true }

fn list(caller: SignedIn<Text>, request: Request, wanted: paging.Wanted) -> MutePage {
  database.read(request, state => page(state, caller.id, wanted))
}

fn page(state: State, subscriber: Str, wanted: paging.Wanted) -> MutePage {
  claim every article in result.articles { state.mutes.row((subscriber, article)) is not none }

  newest_first = state.mutes.all().under(subscriber).reversed()
  found = newest_first.page(wanted.from, wanted.limit, ((_, article), _) => article)
  MutePage { articles: found.items, next: found.next }
}

// This names an article and not a story, since a story's id and versions change as it's regrouped.
fn add(caller: SignedIn<Text>, request: Request, article: Str) -> Response {
  database.write(request, caller, (state, tx) => {
    _ = access.article(state, caller, article)
    state.mute(tx.user_id, article, tx.now)
    http.empty(204)
  })
}

// This takes any id at all, even one with an encoded slash.
fn remove(caller: SignedIn<Text>, request: Request, article: http.WithSlashes) -> Response {
  database.write(request, caller, (state, tx) => {
    state.unmute(tx.user_id, article.text)
    http.empty(204)
  })
}
