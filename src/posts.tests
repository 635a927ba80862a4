// These tests post articles on the real server, in a simulation.
import json
import server/scenarios { kill, start }
import ./samples { bees, harbor }
import ./scenes { article_json, open_newsroom, post, with_server }

with scenarios

test "an article is kept as it was posted" {
  with_server(() => {
    editor = open_newsroom()
    id = post(editor, "coast", harbor)

    kill()
    start([])
    article = editor.get("/articles/{id}")
    expect article.text_at("headline") == "As told in coast"
    expect article.json_at("paragraphs") == json.encode(harbor)
  })
}

test "an article needs a known title and some text" {
  with_server(() => {
    editor = open_newsroom()
    expect editor.post("/articles", article_json("moon", bees)).text_at("error") == "unknown_title"
    expect editor.post("/articles", article_json("coast", [])).status() == 400
    expect editor.post("/articles", article_json("coast", ["Hello.", " "])).status() == 400
  })
}
