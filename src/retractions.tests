// These tests correct several articles to the same text, on the real server, in a simulation.
import server/scenarios
import ./samples { bakery, mayor }
import ./scenes {
  boilerplate_of, cards_of, correct, list_boilerplate, mark_read, post, rule_on, stories_of,
  subscriber, with_readers,
}

with scenarios

const retraction_notice = "This article has been withdrawn because it did not meet our editorial standards. We apologise to our readers and to those it named."

test "a second retraction reaches someone who has read the first" {
  with_readers((editor, ann, _) => {
    for text in [bakery, mayor] {
      report = post(editor, "coast", text)
      mark_read(ann, report)
      retraction = correct(editor, report, [retraction_notice])
      expect cards_of(ann) == [("corrected", retraction, [0])]
      mark_read(ann, retraction)
    }

    expect stories_of(editor).size == 2 and cards_of(ann).is_empty()
  })
}

test "retractions in one title cost another title's readers no card" {
  with_readers((editor, _, _) => {
    cat = subscriber("cat", ["hill"])
    reports = [post(editor, "coast", bakery), post(editor, "coast", mayor)]
    (b, m) = (post(editor, "hill", bakery), post(editor, "hill", mayor))
    for id in reports { _ = correct(editor, id, [retraction_notice]) }
    expect cards_of(cat) == [("unread", m, [0, 1]), ("unread", b, [0, 1])]
    for at in 0..2 {
      expect cat.get("/feed").json_at("cards.{at}.other_versions") == "[]"
    }
  })
}

test "notices that name their subjects don't match, with a top line or without" {
  with_readers((editor, ann, _) => {
    (b, m) = (post(editor, "coast", bakery), post(editor, "coast", mayor))
    for id in [b, m] { mark_read(ann, id) }
    c = correct(editor, b, [retraction_notice.replace("those it named", "the bakery")])
    d = correct(editor, m, [
      "Editor's note",
      retraction_notice.replace("those it named", "the mayor"),
    ])
    expect stories_of(editor) == [[b, c], [m, d]]
    expect cards_of(ann) == [("corrected", d, [0, 1]), ("corrected", c, [0])]
  })
}

test "a notice is learned from three retractions, and is still owed for each" {
  with_readers((editor, ann, _) => {
    texts: List<List<Text>> = [bakery, mayor, ["The ferry sank."]]
    reports = texts.map(text => post(editor, "coast", text))
    for id in reports { mark_read(ann, id) }
    ids = reports.map(id => correct(editor, id, [retraction_notice]))
    expect stories_of(editor).size == 3 and boilerplate_of(editor) == [retraction_notice]
    expect editor.get("/boilerplate").text_at("passages.0.status") == "learned"
    expect cards_of(ann)
      == [("corrected", ids[2], [0]), ("corrected", ids[1], [0]), ("corrected", ids[0], [0])]
  })
}

test "a story that's retracted in two titles has one card" {
  with_readers((editor, ann, _) => {
    (a, r) = (post(editor, "coast", bakery), post(editor, "hill", bakery))
    for id in [a, r] { mark_read(ann, id) }
    (c, d) = (correct(editor, a, [retraction_notice]), correct(editor, r, [retraction_notice]))
    expect stories_of(editor) == [[a, r, c, d]] and cards_of(ann) == [("corrected", d, [0])]
    mark_read(ann, d)
    expect cards_of(ann).is_empty()
  })
}

test "a correction matches an older article that isn't one" {
  with_readers((editor, _, _) => {
    (a, b) = (post(editor, "coast", ["Bakery closed."]), post(editor, "hill", bakery))
    expect stories_of(editor) == [[a], [b]]
    c = correct(editor, a, bakery)
    expect stories_of(editor) == [[a, b, c]]
  })
}

test "two ungrouped versions that are corrected to the same text need a join" {
  with_readers((editor, _, _) => {
    (a, b) = (post(editor, "coast", ["Bakery closed."]), post(editor, "hill", ["Mice found."]))
    (c, d) = (correct(editor, a, bakery), correct(editor, b, bakery))
    expect stories_of(editor) == [[a, c], [b, d]]
    expect rule_on(editor, "/joins", c, d).status() == 200
    expect stories_of(editor) == [[a, b, c, d]]
  })
}

// A roundup makes the two reports one story, until an editor overrules that.
test "a retraction is owed, though the same one was read in a story that it's been separated from" {
  with_readers((editor, ann, _) => {
    (b, m) = (post(editor, "coast", bakery), post(editor, "coast", mayor))
    roundup = post(editor, "city", bakery + mayor)
    mark_read(ann, m)
    (c, d) = (correct(editor, b, [retraction_notice]), correct(editor, m, [retraction_notice]))
    mark_read(ann, c)
    expect stories_of(editor) == [[b, m, roundup, c, d]] and cards_of(ann).is_empty()

    expect rule_on(editor, "/separations", b, m).status() == 200
    expect cards_of(ann) == [("corrected", d, [0])]
    mark_read(ann, d)
    expect cards_of(ann).is_empty()
  })
}

test "a retraction is owed once listing its notice has parted its story from another" {
  with_readers((editor, ann, _) => {
    _ = post(editor, "city", [retraction_notice])
    (b, m) = (post(editor, "coast", bakery), post(editor, "coast", mayor))
    mark_read(ann, m)
    mark_read(ann, correct(editor, b, [retraction_notice]))
    d = correct(editor, m, [retraction_notice])
    expect list_boilerplate(editor, retraction_notice).status() == 200
    expect stories_of(editor).size == 3 and cards_of(ann) == [("corrected", d, [0])]
  })
}

test "a correction isn't owed to someone who read its text in an ordinary version, since separated" {
  with_readers((editor, ann, _) => {
    a = post(editor, "coast", [bakery[0], bakery[1].replace("thirty", "three")])
    r = post(editor, "hill", bakery)
    for id in [a, r] { mark_read(ann, id) }
    expect rule_on(editor, "/separations", a, r).status() == 200
    _ = correct(editor, a, bakery)
    expect cards_of(ann).is_empty()
  })
}

test "a newer article that has the notice brings retracted stories together, until it's listed" {
  with_readers((editor, _, _) => {
    (b, m) = (post(editor, "coast", bakery), post(editor, "coast", mayor))
    (c, d) = (correct(editor, b, [retraction_notice]), correct(editor, m, [retraction_notice]))
    ordinary = post(editor, "city", [retraction_notice])
    expect stories_of(editor) == [[b, m, c, d, ordinary]]
    expect list_boilerplate(editor, retraction_notice).status() == 200
    expect stories_of(editor) == [[b, c], [m, d], [ordinary]]
  })
}
