// These tests run the real server on a simulated network, disk and clock.
import json
import tasks
import server/access_test { Customer }
import server/request_search
import server/scenarios { anonymous, becomes_true, day, kill, start, wait }
import server/two_worlds
import ./samples {
  bees, chess, comet, copyright, disclaimer, flood, harbor, harbor_news, numbered_line, ovens,
  preamble, quay, repairs,
}
import ./scenes {
  add_title, are_grouped, article_json, boilerplate_of, correct, expect_news, feed_of, kinds_of,
  list_boilerplate, log_in, mark_read, mute, open_newsroom, post, rule_on, sign_up, stories_of,
  subscriber, with_readers, with_server, withdraw,
}

with scenarios

test "only an editor adds a title, and its id stays taken after a crash" {
  with_server(() => {
    chief = log_in("chief")
    coast = `{"id":"coast","name":"Coast"}`
    expect anonymous().post("/titles", coast).status() == 401
    expect sign_up("ann").post("/titles", coast).status() == 403
    expect chief.post("/titles", `{"id":"Not a slug","name":"Coast"}`).status() == 400
    expect chief.post("/titles", coast).status() == 201

    kill()
    start([])
    expect chief.post("/titles", coast).status() == 409
  })
}

test "only the admin appoints and dismisses editors" {
  with_server(() => {
    (chief, eve) = (log_in("chief"), sign_up("eve"))
    _ = sign_up("ann")
    expect chief.put("/editors/nobody", "").status() == 404
    expect chief.delete("/editors/chief").status() == 409

    expect chief.put("/editors/eve", "").status() == 204
    add_title(eve, "coast")
    expect eve.put("/editors/ann", "").status() == 403

    expect chief.delete("/editors/eve").status() == 204
    expect eve.post("/titles", `{"id":"hill","name":"Hill"}`).status() == 403
  })
}

test "an article is kept as it was posted" {
  with_server(() => {
    editor = open_newsroom()
    id = post(editor, "coast", harbor)

    kill()
    start([])
    article = editor.get("/articles/{id}")
    expect article.text_at("headline") == "As told in coast"
    expect article.json_at("paragraphs") == json.encode(harbor)
  })
}

test "an article needs a known title and some text" {
  with_server(() => {
    editor = open_newsroom()
    expect editor.post("/articles", article_json("moon", bees)).text_at("error") == "unknown_title"
    expect editor.post("/articles", article_json("coast", [])).status() == 400
    expect editor.post("/articles", article_json("coast", ["Hello.", " "])).status() == 400
  })
}

test "editors see the stories, newest first, each with its versions" {
  with_server(() => {
    editor = open_newsroom()
    (first, other) = (post(editor, "coast", harbor), post(editor, "city", bees))
    reprint = post(editor, "hill", harbor[..4].list())
    expect editor.get("/stories/{reprint}").text_at("id") == first
    expect editor.get("/stories/nothing").status() == 404

    page = editor.get("/stories?limit=1")
    expect page.text_at("stories.0.id") == other
    rest = editor.get("/stories?from={page.text_at("next")}")
    expect rest.int_at("stories.size") == 1 and rest.text_at("stories.0.versions.1.id") == reprint
    expect rest.text_at("stories.0.versions.1.kind") == "reprint"
    expect rest.text_at("stories.0.versions.1.source") == first
  })
}

// This runs many times, with a crash, a power loss or a bad disk at each write in turn.
test "versions that are posted at once end up in one story, whatever fails" {
  with_server(() => {
    editor = open_newsroom()
    send = article_json("coast", harbor)
    senders = ["a", "b", "c"].map(key => editor.with_header("idempotency-key", key))
    replies = simulate(() => tasks.map_index(3, at => senders[at].post("/articles", send)))
    for reply in replies {
      if reply.end is :status(201) { expect editor.get("/stories").contains(reply.text_at("id")) }
    }

    // A client that got no reply can't tell if its article was saved, so it tries again.
    for sender in senders { expect sender.post("/articles", send).status() == 201 }
    saved = editor.get("/stories")
    expect saved.int_at("stories.size") == 1 and saved.int_at("stories.0.versions.size") == 3
  })
}

test "a separation needs two different articles, and can be repeated" {
  with_server(() => {
    editor = open_newsroom()
    (a, b) = (post(editor, "coast", harbor), post(editor, "hill", harbor))
    expect rule_on(editor, "/separations", a, a).status() == 400
    expect rule_on(editor, "/separations", a, "nothing").status() == 404
    for _ in 0..2 {
      reply = rule_on(editor, "/separations", b, a)
      expect reply.text_at("a.id") == b and reply.text_at("b.versions.0.separated_from.0") == b
    }
  })
}

test "a ruling that's sent again with its key shows the stories as they are now" {
  path = each("/separations", "/joins")
  with_server(() => {
    editor = open_newsroom()
    (a, b) = (post(editor, "coast", harbor), post(editor, "hill", bees))
    sender = editor.with_header("idempotency-key", "once")
    expect rule_on(sender, path, a, b).status() == 200
    reprint = post(editor, "city", harbor)
    expect rule_on(sender, path, a, b).contains(reprint)
    expect rule_on(sender, path, a, reprint).text_at("error") == "key_reused"
  })
}

test "a separation holds against a post that races it, and after a crash" {
  with_server(() => {
    editor = open_newsroom()
    (a, b) = (post(editor, "coast", harbor), post(editor, "hill", harbor))
    statuses = simulate(only: [], () => tasks.map_index(2, at => {
      if at == 0 { return rule_on(editor, "/separations", a, b).status() }
      editor.post("/articles", article_json("city", harbor)).status()
    }))

    expect statuses == [200, 201]
    kill()
    start([])
    _ = post(editor, "city", harbor)
    expect not are_grouped(editor, a, b)
  })
}

test "an editor joins two stories, unless that would undo a separation" {
  with_server(() => {
    editor = open_newsroom()
    (a, b) = (post(editor, "coast", harbor), post(editor, "hill", harbor))
    third = post(editor, "city", bees)
    _ = rule_on(editor, "/separations", a, b)
    expect rule_on(editor, "/joins", a, third).int_at("versions.size") == 2
    expect rule_on(editor, "/joins", b, third).text_at("error") == "separated"
    expect rule_on(editor, "/joins", a, b).status() == 409

    // The refused join wasn't kept.
    _ = rule_on(editor, "/separations", a, third)
    expect not are_grouped(editor, b, third)
  })
}

test "a subscriber can fetch an article only while they take its title" {
  with_server(() => {
    editor = open_newsroom()
    (ours, theirs) = (post(editor, "coast", harbor), post(editor, "hill", harbor))
    (ann, bo) = (subscriber("ann", ["coast"]), subscriber("bo", ["hill"]))
    expect ann.get("/titles").int_at("titles.size") == 3
    expect ann.put("/subscriptions/moon", "").status() == 404
    expect ann.get("/subscriptions").json_at("titles") == `["coast"]`
    expect ann.get("/articles/{ours}").status() == 200
    expect ann.get("/articles/{theirs}").status() == 404

    for title in ["coast", "hill"] { expect ann.delete("/subscriptions/{title}").status() == 204 }
    expect ann.get("/articles/{ours}").status() == 404
    expect bo.get("/articles/{theirs}").status() == 200
  })
}

test "each subscriber gets one card, from the fullest version in their titles" {
  with_server(() => {
    editor = open_newsroom()
    (whole, trimmed) = (post(editor, "coast", harbor), post(editor, "hill", harbor[..3].list()))
    excerpt = post(editor, "city", [harbor[0]])
    (ann, bo) = (subscriber("ann", ["coast", "hill", "city"]), subscriber("bo", ["hill", "city"]))
    expect feed_of(ann) == [(whole, harbor)]
    expect feed_of(bo) == [(trimmed, harbor[..3].list())]
    expect feed_of(subscriber("cy", [])).is_empty()

    card = bo.get("/feed")
    expect card.text_at("cards.0.status") == "unread"
      and card.int_at("cards.0.other_versions.size") == 1
    expect card.text_at("cards.0.other_versions.0.article") == excerpt
    expect bo.put("/reads/{whole}", "").status() == 404
  })
}

test "a story that's been read returns only with new paragraphs from a title that's taken" {
  with_readers((editor, ann, _) => {
    mark_read(ann, post(editor, "coast", harbor))
    _ = post(editor, "hill", harbor[..4].list())
    update = post(editor, "city", harbor + [harbor_news])
    expect feed_of(ann).is_empty()

    // What she read still counts once she has dropped its title.
    _ = ann.delete("/subscriptions/coast")
    _ = ann.put("/subscriptions/city", "")
    expect feed_of(ann) == [(update, [harbor_news])]
    expect ann.get("/feed").text_at("cards.0.status") == "new_paragraphs"
    expect ann.get("/feed").int_at("cards.0.paragraphs.0.position") == 5

    mark_read(ann, update)
    kill()
    start([])
    expect feed_of(ann).is_empty()
  })
}

const fair = "The fair opens on Friday. The parade is on Saturday."
const long_fair = "The fair, now in its tenth year, opens on Friday. The parade, weather permitting, is on Saturday."

test "a changed word is news, though the next sentence has it" {
  (read, changed) = each(
    (fair, "The fair opens on Saturday. The parade is on Saturday."),
    (
      "Smith was found guilty of fraud. Jones was found innocent of fraud.",
      "Smith was found innocent of fraud.",
    ),
    (
      "The tap water is not safe to drink. Bottled water is safe to drink.",
      "The tap water is safe to drink.",
    ),
  )
  expect_news(flood + [read], flood + [changed], [2])
}

test "sentences that are trimmed or run together aren't news, unless they're both" {
  run_on = "The fair opens on Friday; the parade is on Saturday."
  expect_news(flood + [long_fair], flood + [fair], [])
  expect_news(flood + [fair], flood + [run_on], [])
  expect_news(flood + [long_fair], flood + [run_on], [2])
}

test "new top lines aren't news, but are shown in an unread card" {
  with_readers((editor, ann, bob) => {
    mark_read(ann, post(editor, "coast", ["By our harbour reporter"] + flood))
    text = ["Weather", "From our own correspondent"] + flood
    reprint = post(editor, "hill", text)
    expect kinds_of(editor, reprint) == ["original", "reprint"] and feed_of(ann).is_empty()
    expect feed_of(bob) == [(reprint, text)]
  })
}

test "a new top line is shown along with other news" {
  byline = "From our own correspondent"
  expect_news(["By our harbour reporter"] + flood, [byline] + flood + [repairs], [0, 3])
}

test "a version with only a new top line is passed over for a less full one with news" {
  with_readers((editor, ann, _) => {
    mark_read(ann, post(editor, "coast", flood))
    byline = "By our harbour reporter with extra reporting from the county news desk"
    _ = post(editor, "hill", [byline] + flood)
    update = post(editor, "hill", flood + [repairs])
    expect kinds_of(editor, update) == ["original", "reprint", "update"]
    expect feed_of(ann) == [(update, [repairs])]

    mark_read(ann, update)
    expect feed_of(ann).is_empty()
  })
}

test "a short line that isn't a top line is news" {
  (opening, signature) = ("The sea has come through at last.", "By Sam Lee")
  expect_news(flood, [opening] + flood, [0])
  expect_news(flood, flood + [signature], [2])
}

test "an update that's posted as a card is marked read isn't lost" {
  with_server(() => {
    (editor, ann) = (open_newsroom(), subscriber("ann", ["coast"]))
    first = post(editor, "coast", harbor)
    _ = simulate(only: [], () => tasks.map_index(3, at => {
      if at == 0 {
        _ = post(editor, "coast", harbor + [harbor_news])
      } else {
        mark_read(ann, first)
      }
    }))

    expect feed_of(ann).map(((_, text)) => text) == [[harbor_news]]
  })
}

test "a story that a bad grouping hid appears once it's separated" {
  with_server(() => {
    (editor, ann) = (open_newsroom(), subscriber("ann", ["coast"]))
    (first, second) = (post(editor, "coast", harbor), post(editor, "coast", [harbor[0]]))
    mark_read(ann, first)
    _ = rule_on(editor, "/separations", first, second)
    expect feed_of(ann) == [(second, [harbor[0]])]
  })
}

test "what was read in an article stays seen once it's separated from the story" {
  with_server(() => {
    (editor, ann) = (open_newsroom(), subscriber("ann", ["coast"]))
    (first, update) = (post(editor, "coast", harbor), post(editor, "coast", harbor + [harbor_news]))
    for id in [first, update] { mark_read(ann, id) }
    reprint = post(editor, "coast", harbor + [harbor_news])
    for id in [first, reprint] { _ = rule_on(editor, "/separations", id, update) }
    expect are_grouped(editor, first, reprint) and feed_of(ann).is_empty()
  })
}

test "listed boilerplate makes no match, and doesn't bring a story back" {
  with_readers((editor, ann, _) => {
    expect list_boilerplate(editor, "* * *").status() == 400
    id = list_boilerplate(editor, copyright).text_at("id")
    expect list_boilerplate(editor, copyright.upper_ascii()).text_at("id") == id

    (a, b) = (post(editor, "city", preamble + [chess]), post(editor, "city", preamble + [ovens]))
    mark_read(ann, post(editor, "coast", harbor))
    reprint = post(editor, "hill", harbor + [copyright])
    expect not are_grouped(editor, a, b) and feed_of(ann).is_empty()

    expect editor.delete("/boilerplate/{id}").text_at("status") == "dismissed"
    expect are_grouped(editor, a, b) and feed_of(ann) == [(reprint, [copyright])]
  })
}

test "a recheck that's too long for one request goes on after a crash" {
  with_server(() => {
    editor = open_newsroom()
    (a, b) = (post(editor, "city", preamble + [chess]), post(editor, "city", preamble + [ovens]))
    for letter in ["x", "y"] {
      _ = post(editor, "coast", [numbered_line(letter, 12_000), copyright])
    }

    expect list_boilerplate(editor, copyright).json_at("is_regrouping") == "true"

    kill()
    start([])
    expect becomes_true(1m, () => not are_grouped(editor, a, b))
    expect editor.get("/boilerplate").json_at("passages.0.is_regrouping") == "false"
  })
}

test "a footer is learned from three stories, and then doesn't bring one back" {
  with_readers((editor, ann, _) => {
    for brief in [chess, ovens, comet] { _ = post(editor, "city", [brief, copyright]) }
    expect becomes_true(
      1m,
      () => editor.get("/boilerplate").json_at("passages.0.is_regrouping") == "false",
    )
    expect editor.get("/boilerplate").text_at("passages.0.status") == "learned"
    expect editor.get("/stories").int_at("stories.size") == 3

    mark_read(ann, post(editor, "coast", harbor))
    _ = post(editor, "hill", harbor + [copyright])
    expect feed_of(ann).is_empty()
  })
}

test "an article gets one card, though each title gives it a byline of its own" {
  with_server(() => {
    (editor, ann) = (open_newsroom(), subscriber("ann", ["coast", "hill", "city"]))
    fullest = ["By our harbour reporter"] + quay
    a = post(editor, "coast", fullest)
    b = post(editor, "hill", ["From our correspondent"] + quay)
    c = post(editor, "city", ["Staff report"] + quay)
    expect stories_of(editor) == [[a, b, c]] and boilerplate_of(editor).is_empty()
    expect feed_of(ann) == [(a, fullest)]

    (d, e) = (post(editor, "coast", quay), post(editor, "hill", quay))
    expect stories_of(editor) == [[a, b, c, d, e]] and boilerplate_of(editor).is_empty()
    expect feed_of(ann) == [(a, fullest)]
  })
}

test "a trimmed reprint is found under a different number of top lines" {
  with_server(() => {
    editor = open_newsroom()
    a = post(editor, "coast", ["Weather", "By our harbour reporter"] + quay)
    b = post(editor, "hill", ["From our correspondent", quay[0], quay[1], quay[3]])
    expect stories_of(editor) == [[a, b]]
  })
}

test "a top line has at most twelve words" {
  (extra, stories) = each(("", 1), (" today", 2))
  with_server(() => {
    editor = open_newsroom()
    ours = "By our harbour reporter with extra reporting from the county news desk{extra}"
    theirs = "From our own correspondent on the quay with pictures by the crew{extra}"
    _ = post(editor, "coast", [ours] + quay)
    _ = post(editor, "hill", [theirs] + quay)
    expect stories_of(editor).size == stories
  })
}

test "briefs with bylines don't match on a footer, which is then learned" {
  with_server(() => {
    editor = open_newsroom()
    colonies = "Beekeepers lost a third of their colonies last winter."
    champion = "A schoolgirl has won the county chess championship."
    a = post(editor, "coast", ["By our harbour reporter", colonies, disclaimer])
    b = post(editor, "hill", ["Staff report", champion, disclaimer])
    expect stories_of(editor) == [[a], [b]]

    c = post(editor, "city", ["A comet will be visible for most of February.", disclaimer])
    expect stories_of(editor) == [[a], [b], [c]] and boilerplate_of(editor) == [disclaimer]
    expect editor.get("/boilerplate").text_at("passages.0.status") == "learned"
  })
}

test "listed boilerplate makes no match when it's all that there is under the top lines" {
  with_server(() => {
    editor = open_newsroom()
    _ = list_boilerplate(editor, disclaimer)
    a = post(editor, "coast", ["By our harbour reporter", disclaimer])
    b = post(editor, "hill", ["Staff report", disclaimer])
    expect stories_of(editor) == [[a], [b]]
  })
}

test "a separation holds between versions that differ only in their bylines" {
  with_server(() => {
    editor = open_newsroom()
    a = post(editor, "coast", ["By our harbour reporter"] + quay)
    b = post(editor, "hill", ["From our correspondent"] + quay)
    _ = rule_on(editor, "/separations", a, b)
    c = post(editor, "city", ["Staff report"] + quay)
    expect stories_of(editor) == [[a, c], [b]]
  })
}

test "a story's text isn't learned when each title opens it with a sentence of its own" {
  with_server(() => {
    (editor, ann) = (open_newsroom(), subscriber("ann", ["coast", "hill", "city"]))
    a = post(editor, "coast", ["A village counts the cost of years of neglect."] + quay)
    b = post(editor, "hill", ["Three days of wind undid two centuries of granite."] + quay)
    c = post(editor, "city", ["The sea has come through at last."] + quay)
    expect stories_of(editor) == [[a], [b], [c]] and boilerplate_of(editor).is_empty()

    (d, e) = (post(editor, "coast", quay), post(editor, "hill", quay))
    expect stories_of(editor) == [[a, b, c, d, e]] and boilerplate_of(editor).is_empty()
    expect feed_of(ann).size == 1
  })
}

test "boilerplate can be changed in a story with a great many versions" {
  set_time_limit(120s)
  with_server(() => {
    editor = open_newsroom()
    for _ in 0..135 { _ = post(editor, "coast", harbor) }
    for text in harbor[..3] {
      id = list_boilerplate(editor, text).text_at("id")
      expect becomes_true(1m, () => not editor.get("/boilerplate").contains(`"is_regrouping":true`))
      expect editor.delete("/boilerplate/{id}").status() == 200
    }

    expect editor.get("/stories").int_at("stories.0.versions.size") == 135
  })
}

test "an old session needs the password to delete the account" {
  with_server(() => {
    ann = sign_up("ann")
    wait(day)
    expect ann.delete("/me").status() == 403
    expect ann.call("DELETE", "/me", `{"password":"ann password"}`).status() == 204
  })
}

type Doing = takes_a_title | drops_a_title | reads | reads_an_update | mutes | unmutes

test "nobody else can tell what Ann takes, has read or has muted" {
  set_time_limit(5m)
  doing = each(Doing.all)
  two_worlds.run(with_server, worlds => {
    editor = open_newsroom()
    (first, update) = (post(editor, "coast", harbor), post(editor, "hill", harbor + [harbor_news]))
    brief = post(editor, "coast", [chess])
    _ = post(editor, "city", bees)
    (ann, anna) = (subscriber("ann", ["coast", "hill"]), subscriber("anna", ["coast", "hill"]))
    for reader in [ann, anna] { mark_read(reader, first) }
    if doing is :unmutes {
      for reader in [ann, anna] { mute(reader, brief) }
    }

    _ = worlds.secretly(owner: ann, outsiders: [anna, editor, anonymous()], () => match doing {
      :takes_a_title => ann.put("/subscriptions/city", "")
      :drops_a_title => ann.delete("/subscriptions/hill")
      :reads => ann.put("/reads/{brief}", "")
      :reads_an_update => ann.put("/reads/{update}", "")
      :mutes => ann.put("/mutes/{update}", "")
      :unmutes => ann.delete("/mutes/{brief}")
    })

    // An id could give away how many changes came before it.
    _ = post(editor, "coast", [comet])
    worlds.also_get(["/feed?limit=1", "/feed?limit=1&from={brief}"])
  })
}

// A customer is one subscriber. The tests below find each route by themselves.
fn set_up_customer(name: Str) -> Customer {
  (chief, title) = (log_in("chief"), "title-{access_test.names.find(name) else 9}")
  add_title(chief, title)
  (first, second) = (post(chief, title, harbor), post(chief, title, harbor[..3].list()))
  _ = rule_on(chief, "/separations", first, second)
  _ = rule_on(chief, "/joins", second, post(chief, title, bees))
  _ = list_boilerplate(chief, harbor[0])
  withdraw(chief, first)
  _ = correct(chief, correct(chief, first, harbor[1..].list()), harbor[2..].list())

  (reader, spare) = (subscriber(name, [title]), log_in(name))
  mark_read(reader, second)
  mute(reader, post(chief, title, [chess]))
  Customer {
    people: [reader],
    staff: [chief],
    staff_only: [
      "POST /titles", "POST /articles", "/editors/*", "/stories/*", "/separations", "/joins",
      "/boilerplate/*", "/withdrawals", "/corrections",
    ],
    leavers: [(spare, spare.new_request("POST", "/logout", ""))],
  }
}

test "each route keeps subscribers apart, and out of the editors' routes" {
  set_time_limit(5m)

  // Titles are the publisher's, and anyone may take any of them.
  access_test.run(with_server, set_up_customer, [
    :shared_input("/subscriptions/:title", "title"),
    :shared_reply("GET /titles"),
  ])
}

// This fails if a generated request breaks a rule in state.stet, causes a panic or gets a 500.
test "no sequence of requests breaks a rule" (seed: request_search.Seed) {
  set_time_limit(20m)
  request_search.run(with_server, seed, set_up_customer)
}
