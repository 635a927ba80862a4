// The routes for posting, correcting, withdrawing and fetching one version of a story.
import error
import json { Json }
import server/http { Created, Request, Response, SignedIn, Staff }
import server/saved_state { Tx }
import server/verbs { Verbs }
import ./access
import ./boilerplate
import ./state { Article, Body, database, Headline, ParagraphText, State, TitleId }
import ./stories

// This has room for about 20,000 words. Much more couldn't be compared in the time that one change
// to the store may take.
const max_article_bytes = 128 * 1024

pub fn add_routes(edit router: http.Router<Text>) {
  router.read("GET /articles/:id", show)
  router.write("POST /withdrawals", withdraw)
  router.with(http.Options { max_body: max_article_bytes }, group => {
    group.write("POST /articles", post)
    group.write("POST /corrections", correct)
  })
}

type Paragraphs = List<ParagraphText> where not it.is_empty(), "can't be empty"
data NewArticle is Json { title: TitleId, headline: Headline, paragraphs: Paragraphs }

fn post(editor: Staff<Text>, request: Request, new: NewArticle) -> Response {
  database.write(request, editor, (state, tx) => {
    if not state.titles.has(new.title) {
      fail error.bad_request("there's no such title", code: "unknown_title")
    }

    publish(edit state, edit tx, new.title, new.headline, new.paragraphs)
  })
}

data NewCorrection is Json { article: Text, headline: Headline, paragraphs: Paragraphs }

fn correct(editor: Staff<Text>, request: Request, new: NewCorrection) -> Response {
  database.write(request, editor, (state, tx) => {
    title = error.found(state.articles.get(new.article)).title
    if state.is_corrected(new.article) {
      fail error.conflict("that article has already been corrected", code: "already_corrected")
    }

    publish(edit state, edit tx, title, new.headline, new.paragraphs, corrects: new.article)
  })
}

data Posted is Json { id: Text, story: Text }

fn publish(
  edit state: State,
  edit tx: Tx,
  title: Str,
  headline: Headline,
  paragraphs: Paragraphs,
  corrects: Str? = none,
) -> Response {
  id = tx.new_id()
  (article, body) = (Article { title, headline, posted_at: tx.now }, Body { paragraphs })
  if corrects is some(source) {
    stories.add_correction(edit state, id, source, article, body)
  } else {
    stories.add_article(edit state, id, article, body)
  }

  boilerplate.learn_from(edit state, id, tx.now)
  Created(Posted { id, story: state.story_of(id) }).respond()
}

data NewWithdrawal is Json { article: Text }

fn withdraw(editor: Staff<Text>, request: Request, new: NewWithdrawal) -> Response {
  database.write(request, editor, (state, tx) => {
    if not state.articles.has(new.article) { fail error.not_found() }
    state.withdraw(new.article, tx.now)
    http.empty(204)
  })
}

data WholeArticle is Json {
  id: Text,
  title: Text,
  headline: Text,
  posted_at: Moment,
  paragraphs: List<Text>,
}

fn show(caller: SignedIn<Text>, request: Request, id: Str) -> WholeArticle {
  database.read(request, state => {
    Article { title, headline, posted_at } = access.article(state, caller, id)
    WholeArticle { id, title, headline, posted_at, paragraphs: state.text_of(id) }
  })
}
