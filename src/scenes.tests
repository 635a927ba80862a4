// Steps for the tests that run the real server on a simulated network, disk and clock.
import json
import server/scenarios { Reply, TestClient, anonymous, as_user, becomes_true }
import ./main

pub fn with_server(scene: fn()) {
  scenarios.run(main.main, settings: ["ADMIN_NAME=chief", "ADMIN_PASSWORD=chief password"], scene)
}

// The scene is given an editor, and Ann and Bob, who take coast and hill.
pub fn with_readers(scene: fn(TestClient, TestClient, TestClient)) {
  with_server(() => {
    editor = open_newsroom()
    scene(editor, subscriber("ann", ["coast", "hill"]), subscriber("bob", ["coast", "hill"]))
  })
}

// Ann reads one version, and then another is posted. If it has news at any positions, it's an
// update, and her card has just those until she reads it. Otherwise it's a reprint, with no card.
pub fn expect_news(read: List<Text>, later: List<Text>, positions: List<Int>) {
  with_readers((editor, ann, _) => {
    mark_read(ann, post(editor, "coast", read))
    id = post(editor, "hill", later)
    if positions.is_empty() {
      expect kinds_of(editor, id) == ["original", "reprint"]
    } else {
      expect kinds_of(editor, id) == ["original", "update"]
      expect cards_of(ann) == [("new_paragraphs", id, positions)]
      expect feed_of(ann) == [(id, positions.map(at => later[at]))]
      mark_read(ann, id)
    }

    expect cards_of(ann).is_empty()
  })
}

pub fn sign_up(name: Str) -> TestClient {
  as_user(name).with_login(anonymous().post("/join", "name={name}&password={name}+password", :form))
}

pub fn log_in(name: Str) -> TestClient {
  as_user(name)
    .with_login(anonymous().post("/login", "name={name}&password={name}+password", :form))
}

pub fn add_title(editor: TestClient, id: Str) {
  title = json.object().put("id", id).put("name", "The {id}").finish()
  expect editor.post("/titles", title).status() == 201
}

pub fn article_json(title: Str, paragraphs: List<Text>) -> Text {
  json.object()
    .put("title", title)
    .put("headline", "As told in {title}")
    .put("paragraphs", paragraphs)
    .finish()
}

// Returns the new article's id.
pub fn post(editor: TestClient, title: Str, paragraphs: List<Text>) -> Text {
  reply = editor.post("/articles", article_json(title, paragraphs))
  expect reply.status() == 201
  reply.text_at("id")
}

pub fn send_correction(sender: TestClient, article: Str, paragraphs: List<Text>) -> Reply {
  body = json.object().put("article", article).put("headline", "Corrected")
  sender.post("/corrections", body.put("paragraphs", paragraphs).finish())
}

// Returns the correction's id.
pub fn correct(editor: TestClient, article: Str, paragraphs: List<Text>) -> Text {
  reply = send_correction(editor, article, paragraphs)
  expect reply.status() == 201
  reply.text_at("id")
}

pub fn send_withdrawal(sender: TestClient, article: Str) -> Reply {
  sender.post("/withdrawals", json.object().put("article", article).finish())
}

pub fn withdraw(editor: TestClient, article: Str) {
  expect send_withdrawal(editor, article).status() == 204
}

// Returns an editor, of a publisher whose titles are coast, hill and city.
pub fn open_newsroom() -> TestClient {
  chief = log_in("chief")
  for title in ["coast", "hill", "city"] { add_title(chief, title) }
  chief
}

pub fn rule_on(editor: TestClient, path: Str, a: Str, b: Str) -> Reply {
  editor.post(path, json.object().put("a", a).put("b", b).finish())
}

pub fn are_grouped(editor: TestClient, a: Str, b: Str) -> Bool {
  editor.get("/stories/{a}").text_at("id") == editor.get("/stories/{b}").text_at("id")
}

// Returns the label of each version in this article's story, oldest first.
pub fn kinds_of(editor: TestClient, article: Str) -> List<Text> {
  story = json.parse(editor.get("/stories/{article}").body)
  story.at("versions").items().map(version => version.at("kind").text())
}

pub fn subscriber(name: Str, titles: [Str]) -> TestClient {
  client = sign_up(name)
  for title in titles {
    expect client.put("/subscriptions/{title}", "").status() == 204
  }

  client
}

pub fn mark_read(reader: TestClient, article: Str) {
  expect reader.put("/reads/{article}", "").status() == 204
}

pub fn mute(reader: TestClient, article: Str) {
  expect reader.put("/mutes/{article}", "").status() == 204
}

pub fn unmute(reader: TestClient, article: Str) {
  expect reader.delete("/mutes/{article}").status() == 204
}

// Returns each card's article, and the text that it shows.
pub fn feed_of(reader: TestClient) -> List<(Text, List<Text>)> {
  json.parse(reader.get("/feed").body).at("cards").items().map(card => {
    (card.at("article").text(), card.at("paragraphs").items().map(shown => shown.at("text").text()))
  })
}

// Returns each card's status and article, and the positions that it shows.
pub fn cards_of(reader: TestClient) -> List<(Text, Text, List<Int>)> {
  json.parse(reader.get("/feed").body).at("cards").items().map(card => {
    positions = card.at("paragraphs").items().map(shown => shown.at("position").int())
    (card.at("status").text(), card.at("article").text(), positions)
  })
}

// Returns the other versions on the first card.
pub fn others_of(reader: TestClient) -> List<Text> {
  feed = json.parse(reader.get("/feed").body)
  feed.at("cards").item(0).at("other_versions").items().map(other => other.at("article").text())
}

pub fn list_boilerplate(editor: TestClient, text: Str) -> Reply {
  editor.post("/boilerplate", json.object().put("text", text).finish())
}

// Waits for any regrouping to end, and returns the text of each passage.
pub fn boilerplate_of(editor: TestClient) -> List<Text> {
  expect becomes_true(1m, () => not editor.get("/boilerplate").contains(`"is_regrouping":true`))
  listed = json.parse(editor.get("/boilerplate").body)
  listed.at("passages").items().map(passage => passage.at("text").text())
}

// Waits for any regrouping to end, and returns each story's articles. Both are oldest first.
pub fn stories_of(editor: TestClient) -> List<List<Text>> {
  _ = boilerplate_of(editor)
  json.parse(editor.get("/stories").body)
    .at("stories")
    .items()
    .map(story => story.at("versions").items().map(version => version.at("id").text()))
    .reversed()
}
