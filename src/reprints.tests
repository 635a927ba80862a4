// These tests post reprints of one story on the real server, and look at what its readers are
// shown.
import server/scenarios { kill, start }
import ./samples { closing, flood, harbor, harbor_news, repairs, wall }
import ./scenes {
  cards_of, expect_news, feed_of, kinds_of, list_boilerplate, mark_read, open_newsroom, post,
  subscriber, with_readers, with_server,
}

with scenarios

test "each subscriber gets one card, from the fullest version in their titles" {
  with_server(() => {
    editor = open_newsroom()
    (whole, trimmed) = (post(editor, "coast", harbor), post(editor, "hill", harbor[..3].list()))
    excerpt = post(editor, "city", [harbor[0]])
    (ann, bo) = (subscriber("ann", ["coast", "hill", "city"]), subscriber("bo", ["hill", "city"]))
    expect feed_of(ann) == [(whole, harbor)]
    expect feed_of(bo) == [(trimmed, harbor[..3].list())]
    expect feed_of(subscriber("cy", [])).is_empty()

    card = bo.get("/feed")
    expect card.text_at("cards.0.status") == "unread"
      and card.int_at("cards.0.other_versions.size") == 1
    expect card.text_at("cards.0.other_versions.0.article") == excerpt
    expect bo.put("/reads/{whole}", "").status() == 404
  })
}

test "a story that's been read returns only with new paragraphs from a title that's taken" {
  with_readers((editor, ann, _) => {
    mark_read(ann, post(editor, "coast", harbor))
    _ = post(editor, "hill", harbor[..4].list())
    update = post(editor, "city", harbor + [harbor_news])
    expect feed_of(ann).is_empty()

    // What she read still counts once she has dropped its title.
    _ = ann.delete("/subscriptions/coast")
    _ = ann.put("/subscriptions/city", "")
    expect feed_of(ann) == [(update, [harbor_news])]
    expect ann.get("/feed").text_at("cards.0.status") == "new_paragraphs"
    expect ann.get("/feed").int_at("cards.0.paragraphs.0.position") == 5

    mark_read(ann, update)
    kill()
    start([])
    expect feed_of(ann).is_empty()
  })
}

const fair = "The fair opens on Friday. The parade is on Saturday."
const long_fair = "The fair, now in its tenth year, opens on Friday. The parade, weather permitting, is on Saturday."

test "a changed word is news, though the next sentence has it" {
  (read, changed) = each(
    (fair, "The fair opens on Saturday. The parade is on Saturday."),
    (
      "Smith was found guilty of fraud. Jones was found innocent of fraud.",
      "Smith was found innocent of fraud.",
    ),
    (
      "The tap water is not safe to drink. Bottled water is safe to drink.",
      "The tap water is safe to drink.",
    ),
  )
  expect_news(flood + [read], flood + [changed], [2])
}

test "sentences that are trimmed or run together aren't news, unless they're both" {
  run_on = "The fair opens on Friday; the parade is on Saturday."
  expect_news(flood + [long_fair], flood + [fair], [])
  expect_news(flood + [fair], flood + [run_on], [])
  expect_news(flood + [long_fair], flood + [run_on], [2])
}

test "a new break just after a negation isn't news" {
  expect_news(
    wall + ["The council has not commented, but a statement is expected on Friday."],
    wall + ["The council has not commented. But a statement is expected {each("on ", "")}Friday."],
    [],
  )
}

test "nor is a new paragraph just after a negation" {
  expect_news(
    wall + ["There were no injuries; the road reopened at noon on Friday."],
    wall + ["There were no injuries.", "The road reopened at noon on Friday."],
    [],
  )
}

test "cutting a negation is news, even if the sentence before it has another" {
  before = each("", "The quay is not safe. ", "The harbor master said no. ")
  expect_news(
    wall + ["{before}No boats may leave the harbor before noon."],
    wall + ["{before}Boats may leave the harbor before noon."],
    [2],
  )
}

test "a cut after a single letter's stop isn't news" {
  first = each(closing, "The stone will come from the U.S.")
  expect_news(wall + ["{first} Nobody was on it then. {repairs}"], wall + ["{first} {repairs}"], [])
}

test "a change after a single letter's stop is news, though its word followed another" {
  expect_news(
    wall + ["{closing} Tuesday. It reopened at 6 a.m. Friday."],
    wall + ["{closing} Friday."],
    [2],
  )
}

test "boilerplate after a single letter's stop is neither news nor fuller" {
  rights = "This article may not be reproduced without the written permission of the publisher."
  with_readers((editor, ann, bob) => {
    _ = list_boilerplate(editor, rights)
    coast = post(editor, "coast", wall + [closing, repairs])
    mark_read(ann, coast)
    hill = post(editor, "hill", wall + ["{closing} {rights}"])
    expect cards_of(ann).is_empty() and kinds_of(editor, hill) == ["original", "reprint"]
    expect cards_of(bob) == [("unread", coast, [0, 1, 2, 3])]
  })
}

// Hill's has 30 words, and coast's has 45 or 46.
test "a reprint keeps two thirds of the words, and an excerpt keeps less" {
  (berth, kind) = each(("a berth", "reprint"), ("a temporary berth", "excerpt"))
  boats = "Fishing boats will land their catch further down the coast until {berth} is ready."
  with_readers((editor, _, _) => {
    _ = post(editor, "coast", wall + [boats, "Ends."])
    expect kinds_of(editor, post(editor, "hill", wall + ["Ends."])) == ["original", kind]
  })
}

// Hill's sentence keeps six of coast's nine words, or five.
test "an older sentence is news unless a later one that was read keeps two thirds of it" {
  verb = each("begin", "start")
  with_readers((editor, ann, _) => {
    coast = post(editor, "coast", wall + ["Repairs to the north quay will begin in May."])
    mark_read(ann, post(editor, "hill", wall + ["Repairs to the south pier will {verb} in June."]))
    expect cards_of(ann) == if verb == "begin" { [] } else { [("new_paragraphs", coast, [2])] }
  })
}
