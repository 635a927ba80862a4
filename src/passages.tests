// These tests list, learn and dismiss boilerplate on the real server, in a simulation.
import server/scenarios { becomes_true }
import ./samples {
  chess, comet, copyright, disclaimer, harbor, numbered_sentence, ovens, preamble, quay, wall,
}
import ./scenes {
  are_grouped, boilerplate_of, cards_of, feed_of, kinds_of, list_boilerplate, mark_read,
  open_newsroom, post, stories_of, subscriber, with_readers, with_server,
}

with scenarios

test "listed boilerplate makes no match, and doesn't bring a story back" {
  with_readers((editor, ann, _) => {
    expect list_boilerplate(editor, "* * *").status() == 400
    id = list_boilerplate(editor, copyright).text_at("id")
    expect list_boilerplate(editor, copyright.upper_ascii()).text_at("id") == id

    (a, b) = (post(editor, "city", preamble + [chess]), post(editor, "city", preamble + [ovens]))
    mark_read(ann, post(editor, "coast", harbor))
    reprint = post(editor, "hill", harbor + [copyright])
    expect not are_grouped(editor, a, b) and feed_of(ann).is_empty()

    expect editor.delete("/boilerplate/{id}").text_at("status") == "dismissed"
    expect are_grouped(editor, a, b) and feed_of(ann) == [(reprint, [copyright])]
  })
}

test "a footer is learned from three stories, and then doesn't bring one back" {
  with_readers((editor, ann, _) => {
    for brief in [chess, ovens, comet] { _ = post(editor, "city", [brief, copyright]) }
    expect becomes_true(
      1m,
      () => editor.get("/boilerplate").json_at("passages.0.is_regrouping") == "false",
    )
    expect editor.get("/boilerplate").text_at("passages.0.status") == "learned"
    expect editor.get("/stories").int_at("stories.size") == 3

    mark_read(ann, post(editor, "coast", harbor))
    _ = post(editor, "hill", harbor + [copyright])
    expect feed_of(ann).is_empty()
  })
}

test "a footer of short paragraphs is learned, and then isn't news" {
  footer: List<Text> = [
    "Copyright 2027 Hill Magazine Limited.",
    "All rights are reserved worldwide.",
    "Subscribe today and save ten pounds.",
  ]

  with_readers((editor, ann, _) => {
    for story in 0..3 {
      own = List.filled_by(2, at => numbered_sentence("s{story}p{at}", 30))
      mark_read(ann, post(editor, "hill", own + footer))
    }

    expect boilerplate_of(editor) == [footer.join("\n")]
    expect editor.get("/boilerplate").text_at("passages.0.status") == "learned"

    mark_read(ann, post(editor, "coast", wall))
    hill = post(editor, "hill", wall + footer)
    expect cards_of(ann).is_empty() and kinds_of(editor, hill) == ["original", "reprint"]
    expect stories_of(editor).size == 4
  })
}

test "briefs with bylines don't match on a footer, which is then learned" {
  with_server(() => {
    editor = open_newsroom()
    colonies = "Beekeepers lost a third of their colonies last winter."
    champion = "A schoolgirl has won the county chess championship."
    a = post(editor, "coast", ["By our harbour reporter", colonies, disclaimer])
    b = post(editor, "hill", ["Staff report", champion, disclaimer])
    expect stories_of(editor) == [[a], [b]]

    c = post(editor, "city", ["A comet will be visible for most of February.", disclaimer])
    expect stories_of(editor) == [[a], [b], [c]] and boilerplate_of(editor) == [disclaimer]
    expect editor.get("/boilerplate").text_at("passages.0.status") == "learned"
  })
}

test "a story's text isn't learned when each title opens it with a sentence of its own" {
  with_server(() => {
    (editor, ann) = (open_newsroom(), subscriber("ann", ["coast", "hill", "city"]))
    a = post(editor, "coast", ["A village counts the cost of years of neglect."] + quay)
    b = post(editor, "hill", ["Three days of wind undid two centuries of granite."] + quay)
    c = post(editor, "city", ["The sea has come through at last."] + quay)
    expect stories_of(editor) == [[a], [b], [c]] and boilerplate_of(editor).is_empty()

    (d, e) = (post(editor, "coast", quay), post(editor, "hill", quay))
    expect stories_of(editor) == [[a, b, c, d, e]] and boilerplate_of(editor).is_empty()
    expect feed_of(ann).size == 1
  })
}

test "boilerplate can be changed in a story with a great many versions" {
  set_time_limit(120s)
  with_server(() => {
    editor = open_newsroom()
    for _ in 0..135 { _ = post(editor, "coast", harbor) }
    for text in harbor[..3] {
      id = list_boilerplate(editor, text).text_at("id")
      expect becomes_true(1m, () => not editor.get("/boilerplate").contains(`"is_regrouping":true`))
      expect editor.delete("/boilerplate/{id}").status() == 200
    }

    expect editor.get("/stories").int_at("stories.0.versions.size") == 135
  })
}
