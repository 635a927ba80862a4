// These tests withdraw and correct articles on the real server, in a simulation.
import json
import server/scenarios { kill, start, TestClient }
import ./main
import ./samples { bakery, bees, chess, comet, notice, quay }
import ./scenes {
  admin_settings, boilerplate_of, kinds_of, mark_read, open_newsroom, post, send_withdrawal,
  stories_of, subscriber, withdraw,
}

with scenarios

const wall: List<Text> = quay[..2].list()
const mistake = "Police said that two hundred people had been rescued."

// The scene is given an editor, and Ann and Bob, who take coast and hill.
fn with_readers(scene: fn(TestClient, TestClient, TestClient)) {
  scenarios.run(main.main, settings: admin_settings, () => {
    editor = open_newsroom()
    scene(editor, subscriber("ann", ["coast", "hill"]), subscriber("bob", ["coast", "hill"]))
  })
}

// Returns each card's status and article, and the positions that it shows.
fn cards_of(reader: TestClient) -> List<(Text, Text, List<Int>)> {
  json.parse(reader.get("/feed").body).at("cards").items().map(card => {
    positions = card.at("paragraphs").items().map(shown => shown.at("position").int())
    (card.at("status").text(), card.at("article").text(), positions)
  })
}

// Returns the other versions on the first card.
fn others_of(reader: TestClient) -> List<Text> {
  feed = json.parse(reader.get("/feed").body)
  feed.at("cards").item(0).at("other_versions").items().map(other => other.at("article").text())
}

test "a withdrawn article leaves every feed for good, but still counts as read" {
  with_readers((editor, ann, bob) => {
    (a, r) = (post(editor, "coast", wall + [mistake]), post(editor, "hill", wall))
    mark_read(ann, a)
    for _ in 0..2 { withdraw(editor, a) }
    expect cards_of(ann).is_empty()
    expect cards_of(bob) == [("unread", r, [0, 1])] and others_of(bob).is_empty()

    withdraw(editor, r)
    kill()
    start([])
    expect cards_of(ann).is_empty() and cards_of(bob).is_empty()
  })
}

test "only an editor withdraws an article, or fetches it afterward" {
  with_readers((editor, ann, bob) => {
    a = post(editor, "coast", wall)
    mark_read(ann, a)
    expect send_withdrawal(ann, a).status() == 403
    expect send_withdrawal(editor, "nothing").status() == 404
    expect editor.get("/stories/{a}").json_at("versions.0.is_withdrawn") == "false"

    withdraw(editor, a)
    for reader in [ann, bob] {
      expect reader.get("/articles/{a}").status() == 404
      expect reader.put("/reads/{a}", "").status() == 404
    }

    expect editor.get("/articles/{a}").json_at("paragraphs") == json.encode(wall)
    expect editor.get("/stories/{a}").json_at("versions.0.is_withdrawn") == "true"

    expect editor.put("/subscriptions/coast", "").status() == 204
    expect cards_of(editor).is_empty()
  })
}

test "a withdrawn article doesn't set its story's place" {
  with_readers((editor, ann, _) => {
    (a, other) = (post(editor, "coast", wall), post(editor, "coast", bees))
    withdraw(editor, post(editor, "hill", wall))
    expect cards_of(ann) == [("unread", other, [0, 1]), ("unread", a, [0, 1])]
  })
}

test "a withdrawn article still counts for grouping, labels and learning boilerplate" {
  with_readers((editor, _, _) => {
    whole = post(editor, "coast", quay)
    withdraw(editor, whole)
    (first, last) = (post(editor, "hill", [quay[0]]), post(editor, "hill", [quay[3]]))
    expect stories_of(editor) == [[whole, first, last]]
    expect kinds_of(editor, whole) == ["original", "excerpt", "excerpt"]

    for brief in [chess, bakery, comet] { withdraw(editor, post(editor, "city", [brief, notice])) }
    expect boilerplate_of(editor) == [notice]
  })
}
