// A subscriber's feed, and the route by which they say what they've read.
import json { Json }
import server/http { Request, Response, SignedIn }
import server/verbs { Verbs }
import ./access { is_available }
import ./cards
import ./paging
import ./state { database, State }

// Someone who has read nearly everything would otherwise search the whole archive to fill a page.
const max_stories_per_page = 1000

pub fn add_routes(edit router: http.Router<Text>) {
  router.read("GET /feed", show)
  router.write("PUT /reads/:id", mark_read)
}

pub type Status = unread | new_paragraphs

// `position` counts from 0 in the whole article.
pub data ShownParagraph is Json { position: Int, text: Text }
pub data OtherVersion is Json { article: Text, title: Text, headline: Text }

pub data Card is Json {
  story: Text,
  status: Status,
  article: Text,
  title: Text,
  headline: Text,
  posted_at: Moment,
  paragraphs: List<ShownParagraph>,
  other_versions: List<OtherVersion>,
}

pub data Feed { cards: List<Card>, next: Text? }
Feed is Json { writes_null = true }

fn show(caller: SignedIn<Text>, request: Request, wanted: paging.Wanted) -> Feed {
  database.read(request, state => page(state, caller.id, wanted, max_stories_per_page))
}

// A story takes the place of its newest available version, so it has just one. The cursor is the
// id of the last such version that was looked at.
pub fn page(state: State, subscriber: Str, wanted: paging.Wanted, max_stories: Int) -> Feed {
  var feed = Feed { cards: [], next: none }, stories = 0, last = ""
  cursor: Text? = if wanted.from.is_empty() { none } else { wanted.from }
  for row in state.articles.all().before(cursor).reversed() {
    if not is_available(state, subscriber, row.value()) { continue }
    story = state.story_of(row.key())
    if available_versions(state, subscriber, story).last() != row.key() { continue }

    if feed.cards.size == wanted.limit or stories == max_stories {
      feed.next = last
      break
    }

    if card_for(state, subscriber, story) is some(card) { feed.cards.push(card) }
    stories += 1
    last = row.key()
  }

  feed
}

fn available_versions(state: State, subscriber: Str, story: Str) -> List<Text> {
  state.versions_of(story).filter(id => is_available(state, subscriber, state.article(id)))
}

// Returns nothing if the story is unread. Otherwise it includes articles that were read and then
// regrouped, so that an editor's ruling can't make their paragraphs new again.
fn seen_versions(state: State, subscriber: Str, story: Str) -> List<Text> {
  seen = state.relatives_of(story).filter(id => state.reads.has((subscriber, id)))
  if seen.any(id => state.story_of(id) == story) { seen } else { [] }
}

fn card_for(state: State, subscriber: Str, story: Str) -> Card? {
  claim if result is some(card) {
    state.subscriptions.row((subscriber, card.title)) is not none
  }

  available = available_versions(state, subscriber, story)
  seen = seen_versions(state, subscriber, story)
  chosen = try cards.choose(
    state.load_versions(available),
    state.load_versions(seen),
    run => state.is_boilerplate(run),
  )

  id = available[chosen.version]
  (article, text) = (state.article(id), state.text_of(id))
  Card {
    story,
    status: if seen.is_empty() { :unread } else { :new_paragraphs },
    article: id,
    title: article.title,
    headline: article.headline,
    posted_at: article.posted_at,
    paragraphs: chosen.paragraphs.map(position => ShownParagraph {
      position,
      text: text[position],
    }),
    other_versions: available.filter(other => other != id).map(other => describe(state, other)),
  }
}

fn describe(state: State, id: Str) -> OtherVersion {
  article = state.article(id)
  OtherVersion { article: id, title: article.title, headline: article.headline }
}

// This names an article and not a story, so an update that arrived after the card isn't marked too.
fn mark_read(caller: SignedIn<Text>, request: Request, id: Str) -> Response {
  database.write(request, caller, (state, tx) => {
    _ = access.article(state, caller, id)
    if not state.reads.has((tx.user_id, id)) { state.reads.insert((tx.user_id, id), tx.now) }
    http.empty(204)
  })
}
