import ./archives { archive, layout, post }
import ./samples { bakery, chess, notice }

const now = Moment.epoch()

// Does the background job's work, and returns how many batches that took.
fn finish_rechecks(edit state: State, max_words: Int = batch_words) -> Int {
  var batches = 0
  for id in state.passages.all().keys() {
    while state.passages.get(id)?.recheck is not none {
      recheck(edit state, id, now, max_words)
      batches += 1
    }
  }

  batches
}

test "listing a passage undoes the matches that rested on it, and dismissing it restores them" {
  var state = archive([[notice, chess], [notice, bakery], [notice, chess]])
  expect layout(state) == "aaa"
  _ = save(edit state, notice, :listed, now)
  expect finish_rechecks(edit state) == 1 and layout(state) == "aba"
  _ = save(edit state, notice, :dismissed, now)
  expect finish_rechecks(edit state) == 1 and layout(state) == "aaa"
}

test "a recheck goes on in batches until it reaches the oldest article" {
  var state = archive([[notice, chess], [notice, bakery]])
  for number in 0..120 {
    post(edit state, ["Item {number} is all that there is today.", notice])
  }

  _ = save(edit state, notice, :listed, now)
  expect finish_rechecks(edit state, max_words: each(1, batch_words)) > 1
  expect layout(state).starts_with("abc")
}
