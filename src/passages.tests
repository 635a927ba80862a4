// These tests list, learn and dismiss boilerplate on the real server, in a simulation.
import json
import server/scenarios { becomes_true }
import ./samples {
  chess, comet, copyright, disclaimer, harbor, numbered_sentence, ovens, preamble, quay, wall,
}
import ./scenes {
  are_grouped, boilerplate_of, cards_of, feed_of, kinds_of, list_boilerplate, mark_read,
  open_newsroom, post, stories_of, subscriber, with_readers, with_server,
}

with scenarios

test "listed boilerplate makes no match, and doesn't bring a story back" {
  with_readers((editor, ann, _) => {
    expect list_boilerplate(editor, "* * *").status() == 400
    id = list_boilerplate(editor, copyright).text_at("id")
    expect list_boilerplate(editor, copyright.upper_ascii()).text_at("id") == id

    (a, b) = (post(editor, "city", preamble + [chess]), post(editor, "city", preamble + [ovens]))
    mark_read(ann, post(editor, "coast", harbor))
    reprint = post(editor, "hill", harbor + [copyright])
    expect not are_grouped(editor, a, b) and feed_of(ann).is_empty()

    expect editor.delete("/boilerplate/{id}").text_at("status") == "dismissed"
    expect are_grouped(editor, a, b) and feed_of(ann) == [(reprint, [copyright])]
  })
}

test "a footer is learned from three stories, and then doesn't bring one back" {
  with_readers((editor, ann, _) => {
    for brief in [chess, ovens, comet] { _ = post(editor, "city", [brief, copyright]) }
    expect becomes_true(
      1m,
      () => editor.get("/boilerplate").json_at("passages.0.is_regrouping") == "false",
    )
    expect editor.get("/boilerplate").text_at("passages.0.status") == "learned"
    expect editor.get("/stories").int_at("stories.size") == 3

    mark_read(ann, post(editor, "coast", harbor))
    _ = post(editor, "hill", harbor + [copyright])
    expect feed_of(ann).is_empty()
  })
}

fn unrelated_text(story: Int) -> List<Text> {
  List.filled_by(2, at => numbered_sentence("s{story}p{at}", 30))
}

test "a footer of short paragraphs is learned, and then isn't news" {
  footer: List<Text> = [
    "Copyright 2027 Hill Magazine Limited.",
    "All rights are reserved worldwide.",
    "Subscribe today and save ten pounds.",
  ]

  with_readers((editor, ann, _) => {
    for story in 0..3 {
      mark_read(ann, post(editor, "hill", unrelated_text(story) + footer))
    }

    expect boilerplate_of(editor) == [footer.join("\n")]
    expect editor.get("/boilerplate").text_at("passages.0.status") == "learned"

    mark_read(ann, post(editor, "coast", wall))
    hill = post(editor, "hill", wall + footer)
    expect cards_of(ann).is_empty() and kinds_of(editor, hill) == ["original", "reprint"]
    expect stories_of(editor).size == 4
  })
}

test "briefs with bylines don't match on a footer, which is then learned" {
  with_server(() => {
    editor = open_newsroom()
    colonies = "Beekeepers lost a third of their colonies last winter."
    champion = "A schoolgirl has won the county chess championship."
    a = post(editor, "coast", ["By our harbour reporter", colonies, disclaimer])
    b = post(editor, "hill", ["Staff report", champion, disclaimer])
    expect stories_of(editor) == [[a], [b]]

    c = post(editor, "city", ["A comet will be visible for most of February.", disclaimer])
    expect stories_of(editor) == [[a], [b], [c]] and boilerplate_of(editor) == [disclaimer]
    expect editor.get("/boilerplate").text_at("passages.0.status") == "learned"
  })
}

test "a story's text isn't learned when each title opens it with a sentence of its own" {
  with_server(() => {
    (editor, ann) = (open_newsroom(), subscriber("ann", ["coast", "hill", "city"]))
    a = post(editor, "coast", ["A village counts the cost of years of neglect."] + quay)
    b = post(editor, "hill", ["Three days of wind undid two centuries of granite."] + quay)
    c = post(editor, "city", ["The sea has come through at last."] + quay)
    expect stories_of(editor) == [[a], [b], [c]] and boilerplate_of(editor).is_empty()

    (d, e) = (post(editor, "coast", quay), post(editor, "hill", quay))
    expect stories_of(editor) == [[a, b, c, d, e]] and boilerplate_of(editor).is_empty()
    expect feed_of(ann).size == 1
  })
}

test "boilerplate can be changed in a story with a great many versions" {
  set_time_limit(120s)
  with_server(() => {
    editor = open_newsroom()
    for _ in 0..135 { _ = post(editor, "coast", harbor) }
    for text in harbor[..3] {
      id = list_boilerplate(editor, text).text_at("id")
      expect becomes_true(1m, () => not editor.get("/boilerplate").contains(`"is_regrouping":true`))
      expect editor.delete("/boilerplate/{id}").status() == 200
    }

    expect editor.get("/stories").int_at("stories.0.versions.size") == 135
  })
}

test "listing a dismissed passage's words again keeps its id, and replaces its text" {
  with_server(() => {
    editor = open_newsroom()
    id = list_boilerplate(editor, "All rights reserved.").text_at("id")
    expect editor.delete("/boilerplate/{id}").status() == 200
    _ = list_boilerplate(editor, "ALL RIGHTS RESERVED!")
    expect boilerplate_of(editor) == ["ALL RIGHTS RESERVED!"]
    listed = editor.get("/boilerplate")
    expect listed.text_at("passages.0.id") == id and listed.text_at("passages.0.status") == "listed"
    expect editor.delete("/boilerplate/nope").status() == 404
  })
}

test "passages are listed in pages" {
  texts: List<Text> = ["ALL RIGHTS RESERVED!", "Printed in Wales."]
  with_server(() => {
    editor = open_newsroom()
    for text in texts { _ = list_boilerplate(editor, text) }
    first = editor.get("/boilerplate?limit=1")
    second = editor.get("/boilerplate?limit=1&from={first.text_at("next")}")
    expect first.int_at("passages.size") == 1 and second.int_at("passages.size") == 1
    expect [first, second].map(page => page.text_at("passages.0.text")).sorted() == texts
    expect second.json_at("next") == "null"
  })
}

test "a dismissed passage can be learned within a longer sentence" {
  appeal = "Anyone who saw what happened should call the police today."
  quoted = "Anyone who saw what happened should call the police today, officials said."
  with_server(() => {
    editor = open_newsroom()
    id = list_boilerplate(editor, appeal).text_at("id")
    expect editor.delete("/boilerplate/{id}").status() == 200
    for story in 0..3 { _ = post(editor, "coast", unrelated_text(story) + [quoted]) }

    listed = json.parse(editor.get("/boilerplate").body)
    statuses =
      listed.at("passages").items().map(each => (each.at("status").text(), each.at("text").text()))
    expect statuses.sorted() == [("dismissed", appeal), ("learned", quoted)]
  })
}
