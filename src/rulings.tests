// These tests review, separate and join stories on the real server, in a simulation.
import server/scenarios
import ./samples { bees, harbor, harbor_news, wall }
import ./scenes {
  are_grouped, cards_of, feed_of, mark_read, open_newsroom, post, rule_on, sign_up, stories_of,
  subscriber, with_readers, with_server,
}

with scenarios

test "editors see the stories, newest first, each with its versions" {
  with_server(() => {
    editor = open_newsroom()
    (first, other) = (post(editor, "coast", harbor), post(editor, "city", bees))
    reprint = post(editor, "hill", harbor[..4].list())
    expect editor.get("/stories/{reprint}").text_at("id") == first
    expect editor.get("/stories/nothing").status() == 404

    page = editor.get("/stories?limit=1")
    expect page.text_at("stories.0.id") == other
    rest = editor.get("/stories?from={page.text_at("next")}")
    expect rest.int_at("stories.size") == 1 and rest.text_at("stories.0.versions.1.id") == reprint
    expect rest.text_at("stories.0.versions.1.kind") == "reprint"
    expect rest.text_at("stories.0.versions.1.source") == first
  })
}

test "a separation needs two different articles, and can be repeated" {
  with_server(() => {
    editor = open_newsroom()
    (a, b) = (post(editor, "coast", harbor), post(editor, "hill", harbor))
    expect rule_on(editor, "/separations", a, a).status() == 400
    expect rule_on(editor, "/separations", a, "nothing").status() == 404
    for _ in 0..2 {
      reply = rule_on(editor, "/separations", b, a)
      expect reply.text_at("a.id") == b and reply.text_at("b.versions.0.separated_from.0") == b
    }
  })
}

test "a ruling that's sent again with its key shows the stories as they are now" {
  path = each("/separations", "/joins")
  with_server(() => {
    editor = open_newsroom()
    (a, b) = (post(editor, "coast", harbor), post(editor, "hill", bees))
    sender = editor.with_header("idempotency-key", "once")
    expect rule_on(sender, path, a, b).status() == 200
    reprint = post(editor, "city", harbor)
    expect rule_on(sender, path, a, b).contains(reprint)
    expect rule_on(sender, path, a, reprint).text_at("error") == "key_reused"
  })
}

test "an editor joins two stories, unless that would undo a separation" {
  with_server(() => {
    editor = open_newsroom()
    (a, b) = (post(editor, "coast", harbor), post(editor, "hill", harbor))
    third = post(editor, "city", bees)
    _ = rule_on(editor, "/separations", a, b)
    expect rule_on(editor, "/joins", a, third).int_at("versions.size") == 2
    expect rule_on(editor, "/joins", b, third).text_at("error") == "separated"
    expect rule_on(editor, "/joins", a, b).status() == 409

    // The refused join wasn't kept.
    _ = rule_on(editor, "/separations", a, third)
    expect not are_grouped(editor, b, third)
  })
}

test "a story that a bad grouping hid appears once it's separated" {
  with_server(() => {
    (editor, ann) = (open_newsroom(), subscriber("ann", ["coast"]))
    (first, second) = (post(editor, "coast", harbor), post(editor, "coast", [harbor[0]]))
    mark_read(ann, first)
    _ = rule_on(editor, "/separations", first, second)
    expect feed_of(ann) == [(second, [harbor[0]])]
  })
}

test "what was read in an article stays seen once it's separated from the story" {
  with_server(() => {
    (editor, ann) = (open_newsroom(), subscriber("ann", ["coast"]))
    (first, update) = (post(editor, "coast", harbor), post(editor, "coast", harbor + [harbor_news]))
    for id in [first, update] { mark_read(ann, id) }
    reprint = post(editor, "coast", harbor + [harbor_news])
    for id in [first, reprint] { _ = rule_on(editor, "/separations", id, update) }
    expect are_grouped(editor, first, reprint) and feed_of(ann).is_empty()
  })
}

test "an editor's articles and separations outlast her account" {
  with_readers((chief, ann, _) => {
    eve = sign_up("eve")
    expect chief.put("/editors/eve", "").status() == 204
    (first, second) = (post(eve, "coast", wall), post(eve, "hill", wall))
    expect rule_on(eve, "/separations", first, second).status() == 200
    expect eve.delete("/me").status() == 204
    expect eve.get("/titles").status() == 401

    third = post(chief, "hill", wall)
    expect stories_of(chief) == [[first, third], [second]]
    expect cards_of(ann) == [("unread", third, [0, 1]), ("unread", second, [0, 1])]
  })
}
