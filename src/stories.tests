import ./archives { archive, layout, post }
import ./samples { bees, harbor, harbor_news }
import ./state { max_holders }

test "versions of a story are grouped under the first" {
  expect layout(archive([harbor, bees, [harbor[1]], harbor + [harbor_news], bees])) == "abaab"
}

test "the whole article brings two earlier excerpts together" {
  var state = archive([[harbor[0]], [harbor[3]]])
  expect layout(state) == "ab"
  post(edit state, harbor)
  expect layout(state) == "aaa"
}

fn ruling(id: Str = "1") -> Ruling { Ruling { id, editor: "eve", made_at: Moment.epoch() } }

test "separated articles stay apart, and a third goes with the one that it's most like" {
  var state = archive([harbor, harbor[..3].list()])
  separate(edit state, "b", "a", ruling())
  expect layout(state) == "ab"

  post(edit state, harbor[..2].list())
  post(edit state, harbor + [harbor_news])
  expect layout(state) == "abba"
}

test "articles can be separated before anything links them" {
  var state = archive([[harbor[0]], [harbor[3]]])
  separate(edit state, "a", "b", ruling())
  post(edit state, [harbor[0], harbor[3]])
  expect layout(state) == "aba"
}

test "an article that's separated from its best match goes to its next best" {
  var state = archive([harbor, harbor, harbor])
  separate(edit state, "a", "b", ruling())
  expect layout(state) == "aba"
  separate(edit state, "a", "c", ruling())
  expect layout(state) == "abb"
}

test "a join brings both articles' versions together, and lasts" {
  var state = archive([harbor, bees, harbor, bees])
  expect join(edit state, "d", "c", ruling())
  post(edit state, bees)
  expect layout(state) == "aaaaa"
}

test "a join outranks a match" {
  var state = archive([harbor, harbor, bees])
  separate(edit state, "a", "c", ruling("1"))
  expect join(edit state, "b", "c", ruling("2"))
  expect layout(state) == "abb"
}

test "a separation outranks any chain of joins, made before it or after" {
  var state = archive([harbor, bees, [harbor_news]])
  expect join(edit state, "b", "c", ruling("1")) and join(edit state, "a", "c", ruling("2"))
  separate(edit state, "a", "b", ruling("3"))
  expect layout(state) == "abb"
  expect not join(edit state, "a", "c", ruling("4")) and not join(edit state, "a", "b", ruling("5"))
  expect layout(state) == "abb"
}

test "a lineage merges with its story, and doesn't split with it" {
  var state = archive([harbor, bees, bees, [harbor_news]])
  separate(edit state, "b", "c", ruling("1"))
  expect join(edit state, "a", "c", ruling("2"))
  expect layout(state) == "abad" and state.relatives_of("b") == ["a", "b", "c"]
}

test "an old excerpt keeps its match, however many versions come after it" {
  var state = archive([harbor, [harbor[4]]])
  for _ in 0..max_holders + 5 { post(edit state, harbor) }
  before = state.matches_of("b")
  rematch(edit state, ["a"])
  expect state.matches_of("b") == before and state.versions_of("a").size == state.articles.size()
}
