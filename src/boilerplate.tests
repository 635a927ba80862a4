import ./archives { archive, id_of, layout, post }
import ./samples { bakery, chess, comet, harbor, notice, preamble }
import ./state { Ruling }

const now = Moment.epoch()

// Does the background job's work, and returns how many batches that took.
fn finish_rechecks(edit state: State, max_words: Int = batch_words) -> Int {
  var batches = 0
  for id in state.passages.all().keys() {
    while state.passages.get(id)?.recheck is not none {
      recheck(edit state, id, now, max_words)
      batches += 1
    }
  }

  batches
}

test "listing a passage undoes the matches that rested on it, and dismissing it restores them" {
  var state = archive([preamble + [chess], preamble + [bakery], preamble + [chess]])
  expect layout(state) == "aaa"
  _ = save(edit state, notice, :listed, now)
  expect finish_rechecks(edit state) == 1 and layout(state) == "aba"
  _ = save(edit state, notice, :dismissed, now)
  expect finish_rechecks(edit state) == 1 and layout(state) == "aaa"
}

test "a recheck goes on in batches until it reaches the oldest article" {
  var state = archive([preamble + [chess], preamble + [bakery]])
  for number in 0..120 {
    post(edit state, ["Item {number} is all that there is today.", notice])
  }

  _ = save(edit state, notice, :listed, now)
  expect finish_rechecks(edit state, max_words: each(1, batch_words)) > 1
  expect layout(state).starts_with("abc")
}

// Returns the text of each passage that has been learned so far.
fn post_and_learn(edit state: State, paragraphs: List<Text>) -> List<Text> {
  post(edit state, paragraphs)
  learn_from(edit state, id_of(state.articles.size() - 1), now)
  _ = finish_rechecks(edit state)
  state.passages.all()
    .values()
    .filter(passage => passage.status is :learned)
    .map(passage => Text(passage.text))
}

test "text is learned from its third story, even if it's only part of a paragraph" {
  var state = archive([[chess, notice], [chess, notice]])
  expect post_and_learn(edit state, [bakery, notice]).is_empty()
  expect post_and_learn(edit state, ["{comet} {notice}"]) == [notice]
}

test "learning a passage finds a match that it had hidden" {
  var state = archive([[chess, notice], [harbor[0], harbor[1], chess], [bakery, notice]])
  expect layout(state) == "abc"
  expect post_and_learn(edit state, [comet, notice]) == [notice] and layout(state) == "aacd"
}

test "a story's own text isn't learned, however often it's reprinted or separated" {
  var state = archive([harbor, harbor, harbor])
  for (a, b) in [("a", "b"), ("a", "c"), ("b", "c")] {
    stories.separate(edit state, a, b, Ruling { id: "1", editor: "eve", made_at: now })
  }

  expect post_and_learn(edit state, harbor).is_empty() and layout(state) == "abca"
}

test "a short sentence isn't learned, and nor is a dismissed passage" {
  var state =
    archive([[chess, "He died on Tuesday.", notice], [bakery, "He died on Tuesday.", notice]])
  _ = save(edit state, notice, :dismissed, now)
  expect post_and_learn(edit state, [comet, "He died on Tuesday.", notice]).is_empty()
}

test "a passage that's listed whole is found where it's printed as short lines" (seed: u8) {
  lines = List.filled_by(3, line => List.filled_by(8, at => "w{seed}x{line}x{at}").join(" "))
  var state = archive([lines + [chess], lines + [bakery]])
  expect layout(state) == "aa"
  _ = save(edit state, ParagraphText(lines.join("\n")), :listed, now)
  _ = finish_rechecks(edit state)
  expect layout(state) == "ab"
}
