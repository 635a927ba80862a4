// These tests crash the real server, fail its disk and race its requests, in a simulation.
// corrections.tests and mutes.tests do the same for their own routes.
import tasks
import server/scenarios { becomes_true, kill, start }
import ./samples { chess, copyright, harbor, harbor_news, numbered_line, ovens, preamble }
import ./scenes {
  are_grouped, article_json, feed_of, list_boilerplate, mark_read, open_newsroom, post, rule_on,
  subscriber, with_server,
}

with scenarios

// This runs many times, with a crash, a power loss or a bad disk at each write in turn.
test "versions that are posted at once end up in one story, whatever fails" {
  with_server(() => {
    editor = open_newsroom()
    send = article_json("coast", harbor)
    senders = ["a", "b", "c"].map(key => editor.with_header("idempotency-key", key))
    replies = simulate(() => tasks.map_index(3, at => senders[at].post("/articles", send)))
    for reply in replies {
      if reply.end is :status(201) { expect editor.get("/stories").contains(reply.text_at("id")) }
    }

    // A client that got no reply can't tell if its article was saved, so it tries again.
    for sender in senders { expect sender.post("/articles", send).status() == 201 }
    saved = editor.get("/stories")
    expect saved.int_at("stories.size") == 1 and saved.int_at("stories.0.versions.size") == 3
  })
}

test "a separation holds against a post that races it, and after a crash" {
  with_server(() => {
    editor = open_newsroom()
    (a, b) = (post(editor, "coast", harbor), post(editor, "hill", harbor))
    statuses = simulate(only: [], () => tasks.map_index(2, at => {
      if at == 0 { return rule_on(editor, "/separations", a, b).status() }
      editor.post("/articles", article_json("city", harbor)).status()
    }))

    expect statuses == [200, 201]
    kill()
    start([])
    _ = post(editor, "city", harbor)
    expect not are_grouped(editor, a, b)
  })
}

test "an update that's posted as a card is marked read isn't lost" {
  with_server(() => {
    (editor, ann) = (open_newsroom(), subscriber("ann", ["coast"]))
    first = post(editor, "coast", harbor)
    _ = simulate(only: [], () => tasks.map_index(3, at => {
      if at == 0 {
        _ = post(editor, "coast", harbor + [harbor_news])
      } else {
        mark_read(ann, first)
      }
    }))

    expect feed_of(ann).map(((_, text)) => text) == [[harbor_news]]
  })
}

test "a recheck that's too long for one request goes on after a crash" {
  with_server(() => {
    editor = open_newsroom()
    (a, b) = (post(editor, "city", preamble + [chess]), post(editor, "city", preamble + [ovens]))
    for letter in ["x", "y"] {
      _ = post(editor, "coast", [numbered_line(letter, 12_000), copyright])
    }

    expect list_boilerplate(editor, copyright).json_at("is_regrouping") == "true"

    kill()
    start([])
    expect becomes_true(1m, () => not are_grouped(editor, a, b))
    expect editor.get("/boilerplate").json_at("passages.0.is_regrouping") == "false"
  })
}
