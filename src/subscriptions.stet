// The routes by which a subscriber chooses their titles.
import error
import json { Json }
import server/http { Request, Response, SignedIn }
import server/verbs { Verbs }
import ./state { database }

pub fn add_routes(edit router: http.Router<Text>) {
  router.read("GET /subscriptions", list)
  router.write("PUT /subscriptions/:title", subscribe)
  router.write("DELETE /subscriptions/:title", unsubscribe)
}

data Subscriptions is Json { titles: List<Text> }

fn list(caller: SignedIn<Text>, request: Request) -> Subscriptions {
  database.read(request, state => Subscriptions { titles: state.titles_taken_by(caller.id) })
}

fn subscribe(caller: SignedIn<Text>, request: Request, title: Str) -> Response {
  database.write(request, caller, (state, tx) => {
    if not state.titles.has(title) { fail error.not_found() }
    if not state.subscriptions.has((tx.user_id, title)) {
      state.subscriptions.insert((tx.user_id, title), tx.now)
    }

    http.empty(204)
  })
}

fn unsubscribe(caller: SignedIn<Text>, request: Request, title: Str) -> Response {
  database.write(request, caller, (state, tx) => {
    if not state.titles.has(title) { fail error.not_found() }
    state.subscriptions.remove((tx.user_id, title))
    http.empty(204)
  })
}
