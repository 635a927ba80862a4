// These tests break each rule in `State.rules` on purpose. The routes never do, so nothing else
// would notice if a rule were weakened or removed.

// Returns the rule that this edit breaks, if Ann makes it with this role.
fn broken_rule(role: Int, make_edit: fn(edit State)) -> Text? {
  var before = State {}
  before.bodies.put("a", Body { paragraphs: ["Once."] })
  for (id, story) in [("a", "a"), ("b", "b"), ("c", "a"), ("d", "a")] {
    before.placements.put(id, Placement { story, lineage: "a" })
  }

  before.passages.put("dismissed", Passage { text: "Read on.", status: :dismissed, recheck: none })
  before.separations.put(("a", "b"), ruling())
  before.withdraw("a", Moment.epoch())
  before.corrections.put("d", correction_of("a"))
  var after = copy before, tx = saved_state.fake_tx("ann", Moment.epoch(), role: role)
  make_edit(edit after)
  saved_state.run_rules(before, after, edit tx)
  tx.broken_rule.map(rule => "{rule.text()}")
}

test "only editors change what's published" {
  title = Title { name: "Coast" }
  expect broken_rule(editor_role, state => state.titles.put("coast", title)) is none

  rule = "only editors change what's published"
  passage = Passage { text: "All rights reserved.", status: :listed, recheck: none }
  expect broken_rule(0, state => state.titles.put("coast", title)) == rule
  expect broken_rule(0, state => state.passages.put("p", passage)) == rule
  expect broken_rule(0, state => state.withdraw("b", Moment.epoch())) == rule
  expect broken_rule(0, state => state.corrections.put("c", correction_of("a"))) == rule
  expect broken_rule(0, state => state.placements.put("c", Placement { story: "c", lineage: "a" }))
    == rule
}

test "an article's text never changes" {
  expect broken_rule(editor_role, state => state.bodies.put("a", Body { paragraphs: ["Twice."] }))
    == "an article's text never changes"
}

test "a withdrawal is final" {
  expect broken_rule(editor_role, state => state.withdraw("b", Moment.epoch())) is none
  expect broken_rule(editor_role, state => state.withdrawals.remove("a")) == "a withdrawal is final"
}

fn correction_of(source: Str) -> Correction {
  Correction { source, original: source, old_sentences: [] }
}

test "a correction is final, and withdraws its source" {
  rule = "a correction is final, and withdraws its source"
  expect broken_rule(editor_role, state => state.corrections.remove("d")) == rule
  expect broken_rule(editor_role, state => state.corrections.put("c", correction_of("b"))) == rule
}

test "a chain is in one story" {
  rule = "a chain is in one story"
  alone = Placement { story: "e", lineage: "a" }
  expect broken_rule(editor_role, state => state.placements.put("c", alone)) is none
  expect broken_rule(editor_role, state => state.placements.put(each("a", "d"), alone)) == rule
  expect broken_rule(editor_role, state => {
    state.withdraw("b", Moment.epoch())
    state.corrections.put("c", correction_of("b"))
  }) == rule
}

test "a passage that an editor has ruled on isn't learned" {
  learned = Passage { text: "Read on.", status: :learned, recheck: none }
  expect broken_rule(editor_role, state => state.passages.put("new", learned)) is none

  rule = "a passage that an editor has ruled on isn't learned"
  expect broken_rule(editor_role, state => state.passages.put("dismissed", learned)) == rule
  expect broken_rule(editor_role, state => state.passages.remove("dismissed")) == rule
}

fn ruling() -> Ruling { Ruling { id: "1", editor: "eve", made_at: Moment.epoch() } }

test "a separation is final" {
  expect broken_rule(editor_role, state => state.separations.remove(("a", "b")))
    == "a separation is final"
}

test "separated articles are in different stories" {
  rule = "separated articles are in different stories"
  expect broken_rule(editor_role, state => state.placements.put("b", Placement {
    story: "a",
    lineage: "a",
  })) == rule

  expect broken_rule(editor_role, state => state.placements.put("a", Placement {
    story: "b",
    lineage: "a",
  })) == rule

  expect broken_rule(editor_role, state => state.separations.put(("a", "c"), ruling())) == rule
  expect broken_rule(editor_role, state => state.separations.put(("b", "c"), ruling())) is none
}

test "subscribers change only their own rows" {
  now = Moment.epoch()
  expect broken_rule(0, state => state.subscriptions.put(("ann", "coast"), now)) is none
  expect broken_rule(admin_role, state => state.subscriptions.put(("bo", "coast"), now))
    == "subscribers change only their own rows"
  expect broken_rule(0, state => state.reads.put(("bo", "a"), now))
    == "subscribers change only their own rows"
  expect broken_rule(0, state => state.mutes.put(("ann", "a"), now)) is none
  expect broken_rule(admin_role, state => state.mutes.put(("bo", "a"), now))
    == "subscribers change only their own rows"
}

test "a member's rows are deleted when they leave, and nobody else's are" {
  var state = State {}, tx = saved_state.fake_tx("ann", Moment.epoch())
  for id in ["ann", "anna"] {
    state.subscriptions.put((id, "coast"), Moment.epoch())
    state.reads.put((id, "a"), Moment.epoch())
    state.mutes.put((id, "b"), Moment.epoch())
  }

  state.remove_member(edit tx, "ann")
  expect state.subscriptions.all().keys() == [("anna", "coast")]
  expect state.reads.all().keys() == [("anna", "a")]
  expect state.mutes.all().keys() == [("anna", "b")]
}
