// These tests post versions with different top lines on the real server, in a simulation.
import server/scenarios
import ./samples { disclaimer, flood, quay, repairs }
import ./scenes {
  boilerplate_of, expect_news, feed_of, kinds_of, list_boilerplate, mark_read, open_newsroom, post,
  rule_on, stories_of, subscriber, with_readers, with_server,
}

with scenarios

test "an article gets one card, though each title gives it a byline of its own" {
  with_server(() => {
    (editor, ann) = (open_newsroom(), subscriber("ann", ["coast", "hill", "city"]))
    fullest = ["By our harbour reporter"] + quay
    a = post(editor, "coast", fullest)
    b = post(editor, "hill", ["From our correspondent"] + quay)
    c = post(editor, "city", ["Staff report"] + quay)
    expect stories_of(editor) == [[a, b, c]] and boilerplate_of(editor).is_empty()
    expect feed_of(ann) == [(a, fullest)]

    (d, e) = (post(editor, "coast", quay), post(editor, "hill", quay))
    expect stories_of(editor) == [[a, b, c, d, e]] and boilerplate_of(editor).is_empty()
    expect feed_of(ann) == [(a, fullest)]
  })
}

test "a trimmed reprint is found under a different number of top lines" {
  with_server(() => {
    editor = open_newsroom()
    a = post(editor, "coast", ["Weather", "By our harbour reporter"] + quay)
    b = post(editor, "hill", ["From our correspondent", quay[0], quay[1], quay[3]])
    expect stories_of(editor) == [[a, b]]
  })
}

test "a top line has at most twelve words" {
  (extra, stories) = each(("", 1), (" today", 2))
  with_server(() => {
    editor = open_newsroom()
    ours = "By our harbour reporter with extra reporting from the county news desk{extra}"
    theirs = "From our own correspondent on the quay with pictures by the crew{extra}"
    _ = post(editor, "coast", [ours] + quay)
    _ = post(editor, "hill", [theirs] + quay)
    expect stories_of(editor).size == stories
  })
}

test "listed boilerplate makes no match when it's all that there is under the top lines" {
  with_server(() => {
    editor = open_newsroom()
    _ = list_boilerplate(editor, disclaimer)
    a = post(editor, "coast", ["By our harbour reporter", disclaimer])
    b = post(editor, "hill", ["Staff report", disclaimer])
    expect stories_of(editor) == [[a], [b]]
  })
}

test "a separation holds between versions that differ only in their bylines" {
  with_server(() => {
    editor = open_newsroom()
    a = post(editor, "coast", ["By our harbour reporter"] + quay)
    b = post(editor, "hill", ["From our correspondent"] + quay)
    _ = rule_on(editor, "/separations", a, b)
    c = post(editor, "city", ["Staff report"] + quay)
    expect stories_of(editor) == [[a, c], [b]]
  })
}

test "new top lines aren't news, but are shown in an unread card" {
  with_readers((editor, ann, bob) => {
    mark_read(ann, post(editor, "coast", ["By our harbour reporter"] + flood))
    text = ["Weather", "From our own correspondent"] + flood
    reprint = post(editor, "hill", text)
    expect kinds_of(editor, reprint) == ["original", "reprint"] and feed_of(ann).is_empty()
    expect feed_of(bob) == [(reprint, text)]
  })
}

test "a new top line is shown along with other news" {
  byline = "From our own correspondent"
  expect_news(["By our harbour reporter"] + flood, [byline] + flood + [repairs], [0, 3])
}

test "a version with only a new top line is passed over for a less full one with news" {
  with_readers((editor, ann, _) => {
    mark_read(ann, post(editor, "coast", flood))
    byline = "By our harbour reporter with extra reporting from the county news desk"
    _ = post(editor, "hill", [byline] + flood)
    update = post(editor, "hill", flood + [repairs])
    expect kinds_of(editor, update) == ["original", "reprint", "update"]
    expect feed_of(ann) == [(update, [repairs])]

    mark_read(ann, update)
    expect feed_of(ann).is_empty()
  })
}

test "a short line that isn't a top line is news" {
  (opening, signature) = ("The sea has come through at last.", "By Sam Lee")
  expect_news(flood, [opening] + flood, [0])
  expect_news(flood, flood + [signature], [2])
}
