// The routes by which editors list and dismiss boilerplate.
import error
import json { Json }
import server/http { Request, Response, Staff }
import server/jobs
import server/saved_state { Tx }
import server/verbs { Verbs }
import ./boilerplate
import ./paging
import ./state { database, ParagraphText, Passage, PassageStatus, State }
import ./wording { Paragraph }

pub fn add_routes(edit router: http.Router<Text>) {
  router.read("GET /boilerplate", list)
  router.write("POST /boilerplate", add)
  router.write("DELETE /boilerplate/:id", dismiss)
  router.background(() => {
    jobs.when_due(database, state => state.passages.times(it => it.recheck), continue_recheck)
  })
}

fn continue_recheck(edit state: State, edit tx: Tx, id: Str) {
  boilerplate.recheck(edit state, id, tx.now)
}

data Shown is Json { id: Text, text: Text, status: PassageStatus, is_regrouping: Bool }

fn describe(id: Str, passage: Passage) -> Shown {
  Shown {
    id,
    text: passage.text,
    status: passage.status,
    is_regrouping: passage.recheck is not none,
  }
}

data PassagePage { passages: List<Shown>, next: Text? }
PassagePage is Json { writes_null = true }

fn list(_: Staff<Text>, request: Request, wanted: paging.Wanted) -> PassagePage {
  database.read(request, state => {
    page =
      state.passages.all().page(wanted.from, wanted.limit, (id, passage) => describe(id, passage))
    PassagePage { passages: page.items, next: page.next }
  })
}

data NewPassage is Json { text: ParagraphText }

fn add(editor: Staff<Text>, request: Request, new: NewPassage) -> Response {
  error.check(not Paragraph(new.text).words().is_empty(), "that has no words", code: "no_words")
  database.write(request, editor, (state, tx) => set_status(edit state, new.text, :listed, tx.now))
}

fn dismiss(editor: Staff<Text>, request: Request, id: Str) -> Response {
  database.write(request, editor, (state, tx) => {
    set_status(edit state, error.found(state.passages.get(id)).text, :dismissed, tx.now)
  })
}

// The first batch has the newest articles, so the editor sees the effect on those at once.
fn set_status(
  edit state: State,
  text: ParagraphText,
  status: PassageStatus,
  now: Moment,
) -> Response {
  id = boilerplate.save(edit state, text, status, now)
  boilerplate.recheck(edit state, id, now)
  http.json_of(200, describe(id, state.passages.get(id) else panic("it has just been saved")))
}
