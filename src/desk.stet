// The routes by which editors review how articles have been grouped, and overrule it.
import error
import json { Json }
import server/http { Request, Response, Staff }
import server/verbs { Verbs }
import ./chains
import ./kinds { Kind }
import ./paging
import ./state { database, Ruling, State }
import ./stories

pub fn add_routes(edit router: http.Router<Text>) {
  router.read("GET /stories", list)
  router.read("GET /stories/:id", show)
  router.write("POST /separations", separate)
  router.write("POST /joins", join)
}

data Version is Json {
  id: Text,
  title: Text,
  headline: Text,
  posted_at: Moment,
  is_withdrawn: Bool,
  kind: Kind,
  source: Text?,
  still_in: List<Text>?,
  separated_from: List<Text>,
}

data Story is Json { id: Text, versions: List<Version> }

fn describe(state: State, story: Str) -> Story {
  ids = state.versions_of(story)
  corrected = ids.map(id => state.source_of(id))
  origins = kinds.origins(state, corrected, at => state.load_version(ids[at]))
  still_in = chains.still_in(state, ids)
  versions = List.filled_by(ids.size, at => {
    (id, article) = (ids[at], state.article(ids[at]))
    Version {
      id,
      title: article.title,
      headline: article.headline,
      posted_at: article.posted_at,
      is_withdrawn: state.is_withdrawn(id),
      kind: origins[at].kind,
      source: origins[at].source,
      still_in: still_in.get(id),
      separated_from: state.separations_of(id).map(((a, b)) => if a == id { b } else { a }),
    }
  })

  Story { id: story, versions }
}

// A story's id changes if it's merged with an older one, so this takes any of its articles' ids.
fn show(_: Staff<Text>, request: Request, id: Str) -> Story {
  database.read(request, state => describe(state, error.found(state.placements.get(id)).story))
}

data StoryPage { stories: List<Story>, next: Text? }
StoryPage is Json { writes_null = true }

fn list(_: Staff<Text>, request: Request, wanted: paging.Wanted) -> StoryPage {
  database.read(request, state => {
    page = state.placements.all().reversed().page(wanted.from, wanted.limit, (id, placement) => {
      if placement.story == id { describe(state, id) } else { none }
    })

    StoryPage { stories: page.items, next: page.next }
  })
}

data TwoArticles is Json { a: Text, b: Text }

data Separated is Json { a: Story, b: Story }

fn separate(editor: Staff<Text>, request: Request, pair: TwoArticles) -> Response {
  rule_on(editor, request, pair, save_separation, state => {
    (a, b) = (state.story_of(pair.a), state.story_of(pair.b))
    http.json_of(200, Separated { a: describe(state, a), b: describe(state, b) })
  })
}

fn save_separation(edit state: State, pair: TwoArticles, ruling: Ruling) {
  if state.original_of(pair.a) == state.original_of(pair.b) {
    fail error.conflict("an article and its corrections stay together", code: "same_chain")
  }

  stories.separate(edit state, pair.a, pair.b, ruling)
}

fn join(editor: Staff<Text>, request: Request, pair: TwoArticles) -> Response {
  rule_on(editor, request, pair, save_join, state => {
    http.json_of(200, describe(state, state.story_of(pair.a)))
  })
}

fn save_join(edit state: State, pair: TwoArticles, ruling: Ruling) {
  if not stories.join(edit state, pair.a, pair.b, ruling) {
    fail error.conflict("that would group articles that have been separated", code: "separated")
  }
}

// Describing a large story takes longer than a change to the store may. So the change only saves
// the ruling, and a read then makes the reply. A claim in main.stet keeps it that way.
fn rule_on(
  editor: Staff<Text>,
  request: Request,
  pair: TwoArticles,
  save: pure fn(edit State, TwoArticles, Ruling) fails error.Error,
  reply: pure fn(State) -> Response,
) -> Response {
  saved = database.write(request, editor, (state, tx) => {
    error.check(pair.a != pair.b, "name two different articles", code: "same_article")
    if not (state.articles.has(pair.a) and state.articles.has(pair.b)) { fail error.not_found() }
    save(edit state, pair, Ruling { id: tx.new_id(), editor: tx.user_id, made_at: tx.now })
    http.empty(204)
  })

  // The 204 only says that the ruling was saved. Any other reply from the store is passed on.
  if saved.status != 204 { return saved }
  database.read(request, state => reply(state))
}
