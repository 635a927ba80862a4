// These tests post reprints of one story on the real server, and look at what its readers are
// shown.
import json
import server/scenarios
import ./samples { closing, mistake, numbered_sentence, repairs, truth, wall }
import ./scenes {
  boilerplate_of, cards_of, correct, expect_news, kinds_of, list_boilerplate, mark_read, post,
  stories_of, with_readers, withdraw,
}

with scenarios

test "a footer of short paragraphs is learned, and then isn't news" {
  footer: List<Text> = [
    "Copyright 2027 Hill Magazine Limited.",
    "All rights are reserved worldwide.",
    "Subscribe today and save ten pounds.",
  ]

  with_readers((editor, ann, _) => {
    for story in 0..3 {
      own = List.filled_by(2, at => numbered_sentence("s{story}p{at}", 30))
      mark_read(ann, post(editor, "hill", own + footer))
    }

    expect boilerplate_of(editor) == [footer.join("\n")]
    expect editor.get("/boilerplate").text_at("passages.0.status") == "learned"

    mark_read(ann, post(editor, "coast", wall))
    hill = post(editor, "hill", wall + footer)
    expect cards_of(ann).is_empty() and kinds_of(editor, hill) == ["original", "reprint"]
    expect stories_of(editor).size == 4
  })
}

test "a new break just after a negation isn't news" {
  expect_news(
    wall + ["The council has not commented, but a statement is expected on Friday."],
    wall + ["The council has not commented. But a statement is expected {each("on ", "")}Friday."],
    [],
  )
}

test "nor is a new paragraph just after a negation" {
  expect_news(
    wall + ["There were no injuries; the road reopened at noon on Friday."],
    wall + ["There were no injuries.", "The road reopened at noon on Friday."],
    [],
  )
}

test "cutting a negation is news, even if the sentence before it has another" {
  before = each("", "The quay is not safe. ", "The harbor master said no. ")
  expect_news(
    wall + ["{before}No boats may leave the harbor before noon."],
    wall + ["{before}Boats may leave the harbor before noon."],
    [2],
  )
}

test "a cut after a single letter's stop isn't news" {
  first = each(closing, "The stone will come from the U.S.")
  expect_news(wall + ["{first} Nobody was on it then. {repairs}"], wall + ["{first} {repairs}"], [])
}

test "a change after a single letter's stop is news, though its word followed another" {
  expect_news(
    wall + ["{closing} Tuesday. It reopened at 6 a.m. Friday."],
    wall + ["{closing} Friday."],
    [2],
  )
}

test "boilerplate after a single letter's stop is neither news nor fuller" {
  rights = "This article may not be reproduced without the written permission of the publisher."
  with_readers((editor, ann, bob) => {
    _ = list_boilerplate(editor, rights)
    coast = post(editor, "coast", wall + [closing, repairs])
    mark_read(ann, coast)
    hill = post(editor, "hill", wall + ["{closing} {rights}"])
    expect cards_of(ann).is_empty() and kinds_of(editor, hill) == ["original", "reprint"]
    expect cards_of(bob) == [("unread", coast, [0, 1, 2, 3])]
  })
}

const two = "Two people were badly hurt when the wall fell on the quay."
const nine = "Nine people were killed when the wall fell on the quay."

test "a late reprint of the first version doesn't bury an update or a correction" {
  is_correction = each(false, true)
  with_readers((editor, ann, _) => {
    first = post(editor, "coast", wall + [two])
    update = if is_correction {
      correct(editor, first, wall + [nine])
    } else {
      post(editor, "coast", wall + [nine])
    }

    hill = post(editor, "hill", wall + [two])
    expect cards_of(ann) == [("unread", hill, [0, 1, 2])]
    mark_read(ann, hill)
    expect cards_of(ann) == [("new_paragraphs", update, [2])]
    mark_read(ann, update)
    expect cards_of(ann).is_empty()
  })
}

test "nor does a late reprint that trims a withdrawn version" {
  with_readers((editor, ann, _) => {
    correction = correct(editor, post(editor, "coast", wall + [two]), wall + [nine])
    mark_read(ann, post(editor, "hill", wall + [two.replace("badly ", "")]))
    expect cards_of(ann) == [("new_paragraphs", correction, [2])]
  })
}

test "another title's new wording isn't a late reprint" {
  with_readers((editor, ann, _) => {
    _ = post(editor, "coast", wall + [two])
    mark_read(ann, post(editor, "hill", wall + [nine]))
    expect cards_of(ann).is_empty()
  })
}

test "a title's return to its own first wording isn't a late reprint" {
  with_readers((editor, ann, _) => {
    for text in [two, nine] { _ = post(editor, "coast", wall + [text]) }
    mark_read(ann, post(editor, "coast", wall + [two]))
    expect cards_of(ann).is_empty()
  })
}

test "a late reprint buries nothing by a new break, a cut after \"p.m.\" or a top line" {
  (first, late, changed, top_line) = each(
    ("It is not safe, so {two}", "It is not safe. So {two}", "So {nine}", "Storm"),
    (
      "{closing} Nobody was on it. {repairs}",
      "{closing} {repairs}",
      "{closing} Repairs will begin in June.",
      "Storm",
    ),
    (two, two, nine, "Panic when the wall fell on the people on the quay"),
  )

  with_readers((editor, ann, _) => {
    withdraw(editor, post(editor, "coast", wall + [first]))
    update = post(editor, "coast", wall + [changed])
    mark_read(ann, post(editor, "hill", [top_line] + wall + [late]))
    expect cards_of(ann) == [("new_paragraphs", update, [2])]
  })
}

test "nor by boilerplate that's like the update" {
  appeal = "Anyone who saw what happened should call the newsdesk today."
  with_readers((editor, ann, _) => {
    _ = list_boilerplate(editor, appeal)
    _ = post(editor, "coast", wall)
    update = post(editor, "coast", wall + [appeal.replace("newsdesk", "police")])
    mark_read(ann, post(editor, "hill", wall + [appeal]))
    expect cards_of(ann) == [("new_paragraphs", update, [2])]
  })
}

test "a correction that only cuts a word doesn't reach someone who read just a late reprint" {
  with_readers((editor, ann, _) => {
    first = post(editor, "coast", wall + [mistake])
    _ = correct(editor, first, wall + [truth])
    hill = post(editor, "hill", wall + [mistake])
    mark_read(ann, hill)
    expect cards_of(ann).is_empty()
    expect editor.get("/stories/{first}").json_at("versions.1.still_in") == json.encode([hill])
  })
}

test "a late reprint's old wording is news to someone who read only a still later update" {
  with_readers((editor, ann, _) => {
    for text in [two, nine] { _ = post(editor, "coast", wall + [text]) }
    hill = post(editor, "hill", wall + [two])
    mark_read(ann, post(editor, "coast", wall + [nine]))
    expect cards_of(ann) == [("new_paragraphs", hill, [2])]
    mark_read(ann, hill)
    expect cards_of(ann).is_empty()
  })
}

// Hill's has 30 words, and coast's has 45 or 46.
test "a reprint keeps two thirds of the words, and an excerpt keeps less" {
  (berth, kind) = each(("a berth", "reprint"), ("a temporary berth", "excerpt"))
  boats = "Fishing boats will land their catch further down the coast until {berth} is ready."
  with_readers((editor, _, _) => {
    _ = post(editor, "coast", wall + [boats, "Ends."])
    expect kinds_of(editor, post(editor, "hill", wall + ["Ends."])) == ["original", kind]
  })
}

// Hill's sentence keeps six of coast's nine words, or five.
test "an older sentence is news unless a later one that was read keeps two thirds of it" {
  verb = each("begin", "start")
  with_readers((editor, ann, _) => {
    coast = post(editor, "coast", wall + ["Repairs to the north quay will begin in May."])
    mark_read(ann, post(editor, "hill", wall + ["Repairs to the south pier will {verb} in June."]))
    expect cards_of(ann) == if verb == "begin" { [] } else { [("new_paragraphs", coast, [2])] }
  })
}
