// The routes for the publisher's magazines.
import error
import json { Json }
import server/http { Created, Request, Response, SignedIn, Staff }
import server/verbs { Verbs }
import ./state { database, Title, TitleId, TitleName }

pub fn add_routes(edit router: http.Router<Text>) {
  router.read("GET /titles", list)
  router.write("POST /titles", create)
}

data Listed is Json { id: Text, name: Text }
data Titles is Json { titles: List<Listed> }

fn list(_: SignedIn<Text>, request: Request) -> Titles {
  database.read(request, state => {
    Titles {
      titles: state.titles.all().map(row => Listed { id: row.key(), name: row.value().name }),
    }
  })
}

data NewTitle is Json { id: TitleId, name: TitleName }

fn create(editor: Staff<Text>, request: Request, new: NewTitle) -> Response {
  database.write(request, editor, (state, _) => {
    if state.titles.has(new.id) { fail error.conflict("that id is in use", code: "taken") }
    state.titles.insert(new.id, Title { name: new.name })
    Created(new).respond()
  })
}
