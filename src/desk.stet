// The routes by which editors review how articles have been grouped.
import error
import json { Json }
import server/http { Request, Staff }
import server/verbs { Verbs }
import ./paging
import ./state { database, State }

pub fn add_routes(edit router: http.Router<Text>) {
  router.read("GET /stories", list)
  router.read("GET /stories/:id", show)
}

data Version is Json { id: Text, title: Text, headline: Text, posted_at: Moment }
data Story is Json { id: Text, versions: List<Version> }

fn describe(state: State, story: Str) -> Story {
  versions = state.versions_of(story).map(id => {
    article = state.article(id)
    Version { id, title: article.title, headline: article.headline, posted_at: article.posted_at }
  })

  Story { id: story, versions }
}

// A story's id changes if it's merged with an older one, so this takes any of its articles' ids.
fn show(_: Staff<Text>, request: Request, id: Str) -> Story {
  database.read(request, state => describe(state, error.found(state.placements.get(id)).story))
}

data StoryPage { stories: List<Story>, next: Text? }
StoryPage is Json { writes_null = true }

fn list(_: Staff<Text>, request: Request, wanted: paging.Wanted) -> StoryPage {
  database.read(request, state => {
    page = state.placements.all().reversed().page(wanted.from, wanted.limit, (id, placement) => {
      if placement.story == id { describe(state, id) } else { none }
    })

    StoryPage { stories: page.items, next: page.next }
  })
}
