// These tests mute articles on the real server, in a simulation.
import json
import tasks
import server/scenarios { anonymous, checkpoint, kill, start, TestClient }
import ./samples { bakery, chess, comet, copyright, mayor, preamble, wall }
import ./scenes {
  cards_of, correct, list_boilerplate, mark_read, mute, others_of, post, rule_on, stories_of,
  unmute, with_readers, withdraw,
}

with scenarios

const reopening = "The shop reopened on Monday after a second inspection found nothing wrong."

// Returns the ids on each page of the reader's mutes.
fn pages_of(reader: TestClient, limit: Int) -> List<List<Text>> {
  var pages = List<List<Text>>(), from = ""
  loop {
    page = json.parse(reader.get("/mutes?limit={limit}&from={from}").body)
    pages.push(page.at("articles").items().map(id => id.text()))
    from = page.at("next").opt_text() else return pages
  }
}

fn mutes_of(reader: TestClient) -> List<Text> { pages_of(reader, 20).flatten() }

test "mutes are listed in pages, with the latest posted first, and survive a restart" {
  with_readers((editor, ann, _) => {
    expect ann.get("/mutes").body == `{"articles":[],"next":null}`
    (b, m) = (post(editor, "coast", bakery), post(editor, "hill", mayor))
    c = post(editor, "coast", [chess])
    for id in [m, c, b, m] { mute(ann, id) }

    kill()
    start([])
    expect pages_of(ann, 2) == [[c, m], [b]] and pages_of(ann, 3) == [[c, m, b]]
    for limit in [0, 101] { expect ann.get("/mutes?limit={limit}").status() == 400 }
    unmute(ann, m)
    expect mutes_of(ann) == [c, b]
  })
}

test "muting is refused just as marking read is" {
  with_readers((editor, ann, _) => {
    (b, m) = (post(editor, "coast", bakery), post(editor, "hill", mayor))
    withdraw(editor, m)
    expect ann.delete("/subscriptions/coast").status() == 204
    for id in [b, m, "nope"] {
      refusal = ann.put("/mutes/{id}", "")
      expect refusal.status() == 404 and refusal.body == ann.put("/reads/{id}", "").body
    }

    expect ann.put("/mutes/a%2Fb", "").body == ann.put("/reads/a%2Fb", "").body
    expect mutes_of(ann).is_empty()

    // An editor can mark any article read.
    for id in [b, m] { mute(editor, id) }
    expect editor.put("/mutes/nope", "").status() == 404 and mutes_of(editor) == [m, b]
  })
}

test "removing a mute works for any id" {
  with_readers((_, ann, _) => {
    longest = "x".repeat(4096 - "/mutes/".size)
    for id in ["nope", "a%2Fb", "%C3%A9", longest] { unmute(ann, id) }

    // A longer path never reaches any route.
    expect ann.delete("/mutes/{longest}x").status() == 414
  })
}

test "each route for mutes needs a member" {
  with_readers((editor, _, _) => {
    b = post(editor, "coast", bakery)
    expect anonymous().get("/mutes").status() == 401
    expect anonymous().put("/mutes/{b}", "").status() == 401
    expect anonymous().delete("/mutes/{b}").status() == 401
  })
}

test "another member's cursor shows none of their mutes" {
  with_readers((editor, ann, bob) => {
    (b, m) = (post(editor, "coast", bakery), post(editor, "hill", mayor))
    (owner, other) = each((ann, bob), (bob, ann))
    for id in [b, m] { mute(owner, id) }
    cursor = owner.get("/mutes?limit=1").text_at("next")
    expect other.get("/mutes?from={cursor}").json_at("articles") == "[]"
  })
}

test "the log doesn't say what's been muted" {
  with_readers((editor, ann, _) => {
    b = post(editor, "coast", bakery)
    since = checkpoint()
    mute(ann, b)
    unmute(ann, b)
    expect since.was_logged("/mutes/") and not since.was_logged(b)
  })
}

test "members who mute and unmute one article at once each get what they asked for" {
  with_readers((editor, ann, bob) => {
    b = post(editor, "coast", bakery)
    mute(bob, b)
    _ = simulate(only: [], () => tasks.map_index(3, at => {
      if at == 0 { unmute(bob, b) } else { mute(ann, b) }
    }))

    expect mutes_of(ann) == [b] and mutes_of(bob).is_empty()
  })
}

test "a muted story leaves only my feed, until I remove the mute" {
  with_readers((editor, ann, bob) => {
    (b, m) = (post(editor, "coast", bakery), post(editor, "coast", mayor))
    for _ in 0..2 { mute(ann, b) }
    expect cards_of(ann) == [("unread", m, [0, 1])] and mutes_of(ann) == [b]
    expect ann.get("/articles/{b}").status() == 200
    expect cards_of(bob) == [("unread", m, [0, 1]), ("unread", b, [0, 1])]
    expect mutes_of(bob).is_empty()

    unmute(bob, b)
    expect cards_of(ann) == [("unread", m, [0, 1])] and mutes_of(ann) == [b]
    unmute(ann, b)
    expect cards_of(ann) == [("unread", m, [0, 1]), ("unread", b, [0, 1])]
  })
}

test "a muted story doesn't come back with an update in another title" {
  with_readers((editor, ann, _) => {
    b = post(editor, "coast", bakery)
    mark_read(ann, b)
    mute(ann, b)
    update = post(editor, "hill", bakery + [reopening])
    expect cards_of(ann).is_empty()

    kill()
    start([])
    expect cards_of(ann).is_empty()
    unmute(ann, b)
    expect cards_of(ann) == [("new_paragraphs", update, [2])]
  })
}

test "a mute stays with its article through a separation" {
  with_readers((editor, ann, bob) => {
    (b, reprint) = (post(editor, "coast", bakery), post(editor, "hill", bakery))
    mute(ann, b)
    mute(bob, reprint)
    expect cards_of(ann).is_empty() and cards_of(bob).is_empty()
    expect rule_on(editor, "/separations", b, reprint).status() == 200
    expect cards_of(ann) == [("unread", reprint, [0, 1])] and others_of(ann).is_empty()
    expect cards_of(bob) == [("unread", b, [0, 1])]
  })
}

test "a joined story is muted until each of its mutes is removed" {
  with_readers((editor, ann, _) => {
    (b, m) = (post(editor, "coast", bakery), post(editor, "hill", mayor))
    mute(ann, b)
    expect cards_of(ann) == [("unread", m, [0, 1])]
    expect rule_on(editor, "/joins", b, m).status() == 200
    expect cards_of(ann).is_empty()

    mute(ann, m)
    expect pages_of(ann, 1) == [[m], [b]]
    unmute(ann, b)
    expect cards_of(ann).is_empty()
    unmute(ann, m)
    expect cards_of(ann) == [("unread", b, [0, 1])] and others_of(ann) == [m]
  })
}

test "a mute stays with its article when boilerplate regroups it" {
  with_readers((editor, ann, _) => {
    (a, b) = (post(editor, "coast", preamble + [chess]), post(editor, "hill", preamble + [comet]))
    mute(ann, b)
    expect cards_of(ann).is_empty()
    expect list_boilerplate(editor, copyright).status() == 200
    expect stories_of(editor) == [[a], [b]] and cards_of(ann) == [("unread", a, [0, 1, 2])]
  })
}

test "a mute lasts though its title is dropped and its article is withdrawn" {
  with_readers((editor, ann, _) => {
    (b, reprint) = (post(editor, "coast", bakery), post(editor, "hill", bakery))
    mute(ann, b)
    expect ann.delete("/subscriptions/coast").status() == 204
    expect cards_of(ann).is_empty()
    withdraw(editor, b)
    expect cards_of(ann).is_empty() and mutes_of(ann) == [b]

    // Muting it again is refused, as marking it read would be.
    expect ann.put("/mutes/{b}", "").status() == 404 and mutes_of(ann) == [b]
    unmute(ann, b)
    expect cards_of(ann) == [("unread", reprint, [0, 1])] and others_of(ann).is_empty()
  })
}

test "a muted article can be marked read" {
  with_readers((editor, ann, _) => {
    b = post(editor, "coast", bakery)
    mute(ann, b)
    mark_read(ann, b)
    unmute(ann, b)
    expect cards_of(ann).is_empty()
  })
}

test "a muted story shows a correction that's owed, and nothing else" {
  with_readers((editor, ann, bob) => {
    b = post(editor, "coast", bakery)
    mark_read(ann, b)
    for reader in [ann, bob] { mute(reader, b) }
    fixed = [bakery[0], bakery[1].replace("thirty", "three")].list()
    c = correct(editor, b, fixed)
    update = post(editor, "hill", fixed + [reopening])

    // Bob never read the mistake.
    expect cards_of(ann) == [("corrected", c, [1])] and cards_of(bob).is_empty()
    mark_read(ann, c)
    expect cards_of(ann).is_empty()
    unmute(ann, b)
    expect cards_of(ann) == [("new_paragraphs", update, [2])]
  })
}

test "a roundup spreads a mute, even once it's withdrawn, until the stories are separated" {
  rooftops = "Rooftop beekeepers have had their best season in a decade, thanks to a wet May."
  with_readers((editor, ann, _) => {
    (muted, other) = (post(editor, "coast", wall), post(editor, "coast", [rooftops]))
    mute(ann, muted)
    roundup = post(editor, "hill", wall + [rooftops])
    expect cards_of(ann).is_empty()
    withdraw(editor, roundup)
    expect cards_of(ann).is_empty()
    expect rule_on(editor, "/separations", muted, other).status() == 200
    expect cards_of(ann) == [("unread", other, [0])]
  })
}
