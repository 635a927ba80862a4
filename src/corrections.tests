// These tests withdraw and correct articles on the real server, in a simulation.
import json { Json }
import tasks
import server/scenarios { kill, start, TestClient }
import ./samples { bees, chess, comet, copyright, flood, mistake, ovens, quay, truth }
import ./scenes {
  boilerplate_of, cards_of, correct, kinds_of, list_boilerplate, mark_read, others_of, post,
  rule_on, send_correction, send_withdrawal, stories_of, with_readers, withdraw,
}

with scenarios

const apology = "This report was untrue, and we apologise."

data ShownVersion { id: Text, still_in: List<Text>? }
data ShownStory is Json { versions: List<ShownVersion> }

// Returns none if the story shows this version without that field.
fn still_in(editor: TestClient, article: Str) -> List<Text>? {
  story = json.decode<ShownStory>(editor.get("/stories/{article}").body)
  [shown] = story.versions.filter(version => version.id == article) else panic("it's in its story")
  shown.still_in
}

test "a withdrawn article leaves every feed for good, but still counts as read" {
  with_readers((editor, ann, bob) => {
    (a, r) = (post(editor, "coast", flood + [mistake]), post(editor, "hill", flood))
    mark_read(ann, a)
    for _ in 0..2 { withdraw(editor, a) }
    expect cards_of(ann).is_empty()
    expect cards_of(bob) == [("unread", r, [0, 1])] and others_of(bob).is_empty()

    withdraw(editor, r)
    kill()
    start([])
    expect cards_of(ann).is_empty() and cards_of(bob).is_empty()

    c = correct(editor, a, flood + [truth])
    expect cards_of(ann) == [("corrected", c, [2])]
    again = send_correction(editor, a, flood + [truth])
    expect again.status() == 409 and again.text_at("error") == "already_corrected"
    withdraw(editor, c)
    expect cards_of(ann).is_empty() and cards_of(bob).is_empty()
  })
}

test "only an editor withdraws an article, or fetches it afterward" {
  with_readers((editor, ann, bob) => {
    a = post(editor, "coast", flood)
    mark_read(ann, a)
    expect send_withdrawal(ann, a).status() == 403
    expect send_withdrawal(editor, "nothing").status() == 404
    expect editor.get("/stories/{a}").json_at("versions.0.is_withdrawn") == "false"

    withdraw(editor, a)
    for reader in [ann, bob] {
      expect reader.get("/articles/{a}").status() == 404
      expect reader.put("/reads/{a}", "").status() == 404
    }

    expect editor.get("/articles/{a}").json_at("paragraphs") == json.encode(flood)
    expect editor.get("/stories/{a}").json_at("versions.0.is_withdrawn") == "true"

    expect editor.put("/subscriptions/coast", "").status() == 204
    expect cards_of(editor).is_empty()
  })
}

test "a withdrawn article doesn't set its story's place" {
  with_readers((editor, ann, _) => {
    (a, other) = (post(editor, "coast", flood), post(editor, "coast", bees))
    withdraw(editor, post(editor, "hill", flood))
    expect cards_of(ann) == [("unread", other, [0, 1]), ("unread", a, [0, 1])]
  })
}

test "a withdrawn article still counts for grouping, labels and learning boilerplate" {
  with_readers((editor, _, _) => {
    whole = post(editor, "coast", quay)
    withdraw(editor, whole)
    (first, last) = (post(editor, "hill", [quay[0]]), post(editor, "hill", [quay[3]]))
    expect stories_of(editor) == [[whole, first, last]]
    expect kinds_of(editor, whole) == ["original", "excerpt", "excerpt"]

    for brief in [chess, ovens, comet] {
      withdraw(editor, post(editor, "city", [brief, copyright]))
    }

    expect boilerplate_of(editor) == [copyright]
  })
}

test "a correction that only drops a paragraph and changes the headline brings nothing back" {
  with_readers((editor, ann, bob) => {
    a = post(editor, "coast", flood + [mistake])
    mark_read(ann, a)
    c = correct(editor, a, flood)
    expect cards_of(ann).is_empty() and cards_of(bob) == [("unread", c, [0, 1])]
    expect bob.get("/feed").text_at("cards.0.headline") == "Corrected"
    expect bob.get("/feed").text_at("cards.0.title") == "coast"
  })
}

test "a correction that's refused withdraws nothing" {
  with_readers((editor, ann, _) => {
    a = post(editor, "coast", flood + [mistake])
    expect send_correction(ann, a, flood).status() == 403
    expect send_correction(editor, "nothing", flood).status() == 404
    expect send_correction(editor, a, []).status() == 400
    expect send_correction(editor, a, [truth, " "]).status() == 400
    expect send_correction(editor, a, ["x".repeat(128 * 1024)]).status() == 413
    expect cards_of(ann) == [("unread", a, [0, 1, 2])]
  })
}

test "a chain stays in one story, whatever it matches" {
  with_readers((editor, _, _) => {
    (a, r) = (post(editor, "coast", flood + [mistake]), post(editor, "hill", flood))
    expect rule_on(editor, "/separations", a, r).status() == 200
    c = correct(editor, a, [apology])
    d = correct(editor, c, flood)
    expect stories_of(editor) == [[a, c, d], [r]]
    expect kinds_of(editor, a) == ["original", "correction", "correction"]
    expect editor.get("/stories/{a}").text_at("versions.2.source") == c

    for (one, other) in [(a, d), (d, c)] {
      refused = rule_on(editor, "/separations", one, other)
      expect refused.status() == 409 and refused.text_at("error") == "same_chain"
    }

    refused = rule_on(editor, "/joins", d, r)
    expect refused.status() == 409 and refused.text_at("error") == "separated"
  })
}

test "separating a correction takes its whole chain along, despite a join" {
  with_readers((editor, _, _) => {
    (r, a) = (post(editor, "hill", flood), post(editor, "coast", flood))
    expect rule_on(editor, "/joins", r, a).status() == 200
    c = correct(editor, a, [apology])
    expect rule_on(editor, "/separations", r, c).status() == 200
    expect stories_of(editor) == [[r], [a, c]]
  })
}

test "of two corrections that are sent at once, only one is saved" {
  with_readers((editor, _, _) => {
    a = post(editor, "coast", flood + [mistake])
    replies = simulate(only: [], () => tasks.map_index(3, at => {
      if at == 0 { send_withdrawal(editor, a) } else { send_correction(editor, a, [apology]) }
    }))

    expect replies.map(reply => reply.status()).sorted() == [201, 204, 409]
    expect kinds_of(editor, a) == ["original", "correction"]
  })
}

test "an article is withdrawn just if its correction is saved, whatever fails" {
  with_readers((editor, _, bob) => {
    a = post(editor, "coast", flood + [mistake])
    sender = editor.with_header("idempotency-key", "once")
    _ = simulate(() => send_correction(sender, a, flood + [truth]))
    is_saved = kinds_of(editor, a).size == 2
    expect bob.get("/articles/{a}").status() == if is_saved { 404 } else { 200 }

    retried = send_correction(sender, a, flood + [truth])
    expect retried.status() == 201 and retried.text_at("story") == a
    expect stories_of(editor) == [[a, retried.text_at("id")]]
  })
}

test "a reader is shown what was corrected, though it's a trim, and others get the correction" {
  with_readers((editor, ann, bob) => {
    a = post(editor, "coast", flood + [mistake])
    mark_read(ann, a)
    c = correct(editor, a, flood + [truth])
    expect cards_of(ann) == [("corrected", c, [2])]
    mark_read(ann, c)
    expect cards_of(ann).is_empty()

    expect cards_of(bob) == [("unread", c, [0, 1, 2])] and others_of(bob).is_empty()
    expect bob.get("/articles/{a}").status() == 404 and bob.put("/reads/{a}", "").status() == 404
    expect editor.get("/articles/{a}").status() == 200

    story = editor.get("/stories/{a}")
    expect kinds_of(editor, a) == ["original", "correction"]
    expect story.json_at("versions.0.is_withdrawn") == "true"
    expect story.json_at("versions.1.is_withdrawn") == "false"
    expect story.text_at("versions.1.source") == a
    expect still_in(editor, c) == some([]) and still_in(editor, a) is none
  })
}

test "a correction is owed only to those who read its own chain" {
  with_readers((editor, ann, bob) => {
    (a, r) = (post(editor, "coast", flood + [mistake]), post(editor, "hill", flood + [mistake]))
    mark_read(ann, r)
    c = correct(editor, a, flood + [truth])
    expect cards_of(ann).is_empty() and cards_of(bob) == [("unread", r, [0, 1, 2])]
    expect still_in(editor, c) == some([r])

    d = correct(editor, r, flood + [truth])
    expect still_in(editor, c) == some([]) and still_in(editor, d) == some([])
    expect cards_of(ann) == [("corrected", d, [2])]
    expect cards_of(bob) == [("unread", d, [0, 1, 2])] and others_of(bob) == [c]
  })
}

test "a corrected top line or minus sign is shown" {
  with_readers((editor, ann, _) => {
    text = flood + ["It was 5 degrees at dawn."]
    a = post(editor, "coast", ["By Sam Lea"] + text)
    r = post(editor, "hill", text)
    mark_read(ann, a)
    c = correct(editor, a, ["By Sam Lee"] + text)
    expect cards_of(ann) == [("corrected", c, [0])] and still_in(editor, c) == some([])

    mark_read(ann, c)
    d = correct(editor, c, ["By Sam Lee"] + flood + ["It was -5 degrees at dawn."])
    expect cards_of(ann) == [("corrected", d, [3])] and still_in(editor, d) == some([r])
  })
}

test "a correction waits until its title is taken again" {
  with_readers((editor, ann, _) => {
    a = post(editor, "coast", flood + [mistake])
    mark_read(ann, a)
    expect ann.delete("/subscriptions/coast").status() == 204
    c = correct(editor, a, flood + [truth])
    expect cards_of(ann).is_empty()

    expect ann.put("/subscriptions/coast", "").status() == 204
    expect cards_of(ann) == [("corrected", c, [2])]
  })
}

test "the newest correction that's owed comes first, and before any fuller update" {
  with_readers((editor, ann, _) => {
    (a, r) = (post(editor, "coast", flood + [mistake]), post(editor, "hill", flood + [mistake]))
    for id in [a, r] { mark_read(ann, id) }
    _ = list_boilerplate(editor, copyright)
    (c, d) = (correct(editor, r, flood + [truth, copyright]), correct(editor, a, [truth, apology]))
    update = post(editor, "hill", quay)
    for (status, id, shown) in [
      ("corrected", d, [0, 1].list()),
      ("corrected", c, [3].list()),
      ("new_paragraphs", update, [2, 3].list()),
    ] {
      expect cards_of(ann) == [(status, id, shown)]
      mark_read(ann, id)
    }

    expect cards_of(ann).is_empty()
  })
}

test "a reader who missed a correction is owed it in the next one" {
  with_readers((editor, ann, _) => {
    a = post(editor, "coast", flood + [mistake])
    mark_read(ann, a)
    d = correct(editor, correct(editor, a, flood + [truth]), flood + [truth])
    expect cards_of(ann) == [("corrected", d, [2])]
  })
}

test "an apology is owed, though the same one was read in another story" {
  with_readers((editor, ann, _) => {
    for text in [flood, bees] {
      a = post(editor, "coast", text)
      mark_read(ann, a)
      c = correct(editor, a, [apology])
      expect cards_of(ann) == [("corrected", c, [0])]
      mark_read(ann, c)
    }
  })
}

test "a read that races a correction is either refused or owed it" {
  with_readers((editor, ann, _) => {
    a = post(editor, "coast", flood + [mistake])
    replies = simulate(only: [], () => tasks.map_index(2, at => {
      if at == 0 { ann.put("/reads/{a}", "") } else { send_correction(editor, a, flood + [truth]) }
    }))

    c = replies[1].text_at("id")
    if replies[0].status() == 204 {
      expect cards_of(ann) == [("corrected", c, [2])]
    } else {
      expect replies[0].status() == 404 and cards_of(ann) == [("unread", c, [0, 1, 2])]
    }
  })
}

const may = "Repairs to the wall will begin in May."
const june = "Repairs to the wall will begin in June."

test "correcting an old article neither hides an update nor brings back what it replaced" {
  with_readers((editor, ann, bob) => {
    a = post(editor, "coast", flood + [mistake, may])
    r = post(editor, "hill", flood + [mistake, june])
    mark_read(ann, a)
    mark_read(bob, r)
    c = correct(editor, a, flood + [truth, may])
    expect cards_of(bob).is_empty() and cards_of(ann) == [("corrected", c, [2])]

    mark_read(ann, c)
    kill()
    start([])
    expect cards_of(bob).is_empty() and cards_of(ann) == [("new_paragraphs", r, [3])]
  })
}

test "a sentence keeps its age if it's dropped and then put back, in any case or punctuation" {
  with_readers((editor, ann, bob) => {
    (a, r) = (post(editor, "coast", flood + [may]), post(editor, "hill", flood + [june]))
    mark_read(bob, r)
    d = correct(editor, correct(editor, a, flood), flood + [may.upper_ascii().replace(".", "!")])
    mark_read(ann, d)
    expect cards_of(bob).is_empty() and cards_of(ann) == [("new_paragraphs", r, [2])]
  })
}

test "a sentence that a correction rewords is as late as that correction" {
  with_readers((editor, ann, bob) => {
    (a, r) = (post(editor, "coast", flood + [may]), post(editor, "hill", flood + [june]))
    mark_read(bob, r)
    july = june.replace("June", "July")
    d = correct(editor, correct(editor, a, flood + [july]), flood + [july])
    mark_read(ann, d)
    expect cards_of(ann).is_empty() and cards_of(bob) == [("new_paragraphs", d, [2])]
  })
}

test "editors are shown each version that has a run of the mistake, as of now" {
  with_readers((editor, _, _) => {
    merged = post(editor, "hill", [flood[0], "{flood[1]} {mistake.upper_ascii()}"])
    a = post(editor, "coast", flood + [mistake])
    _ = post(editor, "city", flood + ["Police said that two boats had been rescued."])
    _ = post(editor, "city", bees + [mistake])
    c = correct(editor, a, flood + [truth])
    later = post(editor, "city", flood + ["In all, two hundred people had been counted."])
    expect still_in(editor, c) == some([merged, later])

    withdraw(editor, c)
    withdraw(editor, merged)
    expect editor.get("/stories").json_at("stories.1.versions.3.still_in") == json.encode([later])
    expect rule_on(editor, "/separations", a, later).json_at("a.versions.3.still_in") == "[]"
  })
}
