import ./archives { archive, correct, id_of, layout, post }
import ./boilerplate
import ./samples { bees, copyright, harbor, harbor_news, numbered_words }
import ./state { max_holders, ParagraphText }

test "versions of a story are grouped under the first" {
  expect layout(archive([harbor, bees, [harbor[1]], harbor + [harbor_news], bees])) == "abaab"
}

test "the whole article brings two earlier excerpts together" {
  var state = archive([[harbor[0]], [harbor[3]]])
  expect layout(state) == "ab"
  post(edit state, harbor)
  expect layout(state) == "aaa"
}

// The two share 8 runs or more, but never 12 words in a row.
test "a brief is grouped with a version that changes one word" {
  for length in 17..=23 {
    for name in numbered_words("brief", 10) {
      var words = numbered_words(name, length)
      first = words.join(" ")
      words[length / 2] = "changed"
      expect layout(archive([[first], [words.join(" ")]])) == "aa"
    }
  }
}

test "twelve words in a row lead to a long article, and from one" (seed: u8, start: u8) {
  words = numbered_words("s{seed}", 300)
  (long, excerpt) = (words.join(" "), words[start..Int(start) + 12].join(" "))
  expect layout(archive([[long], [excerpt]])) == "aa"
    and layout(archive([[excerpt], [long]])) == "aa"
  expect layout(archive([[long], [words[Int(start) / 4..].join(" ")]])) == "aa"
}

fn ruling(id: Str = "1") -> Ruling { Ruling { id, editor: "eve", made_at: Moment.epoch() } }

test "separated articles stay apart, and a third goes with the one that it's most like" {
  var state = archive([harbor, harbor[..3].list()])
  separate(edit state, "b", "a", ruling())
  expect layout(state) == "ab"

  post(edit state, harbor[..2].list())
  post(edit state, harbor + [harbor_news])
  expect layout(state) == "abba"
}

test "articles can be separated before anything links them" {
  var state = archive([[harbor[0]], [harbor[3]]])
  separate(edit state, "a", "b", ruling())
  post(edit state, [harbor[0], harbor[3]])
  expect layout(state) == "aba"
}

test "an article that's separated from its best match goes to its next best" {
  var state = archive([harbor, harbor, harbor])
  separate(edit state, "a", "b", ruling())
  expect layout(state) == "aba"
  separate(edit state, "a", "c", ruling())
  expect layout(state) == "abb"
}

test "a join brings both articles' versions together, and lasts" {
  var state = archive([harbor, bees, harbor, bees])
  expect join(edit state, "d", "c", ruling())
  post(edit state, bees)
  expect layout(state) == "aaaaa"
}

test "a join outranks a match" {
  var state = archive([harbor, harbor, bees])
  separate(edit state, "a", "c", ruling("1"))
  expect join(edit state, "b", "c", ruling("2"))
  expect layout(state) == "abb"
}

test "a separation outranks any chain of joins, made before it or after" {
  var state = archive([harbor, bees, [harbor_news]])
  expect join(edit state, "b", "c", ruling("1")) and join(edit state, "a", "c", ruling("2"))
  separate(edit state, "a", "b", ruling("3"))
  expect layout(state) == "abb"
  expect not join(edit state, "a", "c", ruling("4")) and not join(edit state, "a", "b", ruling("5"))
  expect layout(state) == "abb"
}

test "a lineage merges with its story, and doesn't split with it" {
  var state = archive([harbor, bees, bees, [harbor_news]])
  separate(edit state, "b", "c", ruling("1"))
  expect join(edit state, "a", "c", ruling("2"))
  expect layout(state) == "abad" and state.relatives_of("b") == ["a", "b", "c"]
}

test "an old excerpt keeps its match, however many versions come after it" {
  var state = archive([harbor, [harbor[4]]])
  for _ in 0..max_holders + 5 { post(edit state, harbor) }
  before = state.matches_of("b")
  rematch(edit state, ["a"])
  expect state.matches_of("b") == before and state.versions_of("a").size == state.articles.size()
}

test "a correction finds an article, however many corrections have had its text since" {
  var state = archive([[harbor_news], bees])
  for at in 1..=max_holders + 5 { correct(edit state, id_of(at), bees) }
  correct(edit state, "a", bees)
  expect state.story_of("b") == "a"
}

test "a match that an earlier release saved between corrections doesn't group them afresh" {
  var state = archive([harbor, bees, [harbor_news]])
  for id in ["a", "b", "c"] { correct(edit state, id, [copyright]) }
  for (a, b) in [("d", "e"), ("d", "f"), ("e", "f")] {
    state.matches.put((a, b), Match { likeness: 1_000_000 })
  }

  for id in state.articles.all().keys() { place(edit state, id, "a") }
  separate(edit state, "a", "b", ruling("1"))
  separate(edit state, "a", "c", ruling("2"))
  expect layout(state) == "abcabc"
}

// Lines with the same author begin with the same words.
type Choice = Int where 0 <= it < 5
type LineLength = Int where 0 <= it <= 12
data TopLine { author: Choice, length: LineLength, ending: Choice }
type TopLines = List<TopLine> where it.size <= 3

fn TopLine.text(self) -> Text {
  endings: [Str; 5] = ["", ":", " (pictured)", "”", ". Staff"]
  words = numbered_words("by{@author}", @length)
  if @length < 2 { return "* {words.join("")} *" }

  // An ending may have a word of its own, which takes the last one's place.
  ending = endings[@ending]
  words[..words.size - Paragraph(ending).words().size].join(" ") + ending
}

// Paragraphs of `harbor`, some of which may be boilerplate.
type Rest = List<Choice> where 1 <= it.size <= 4

fn are_grouped(a: List<Text>, b: List<Text>, listed: Choice?) -> Bool {
  var state = State {}
  if listed is some(at) {
    _ = boilerplate.save(edit state, ParagraphText(harbor[at]), :listed, Moment.epoch())
  }

  post(edit state, a)
  post(edit state, b)
  layout(state) == "aa"
}

// A full stop changes no word, but makes a top line count as any other paragraph does.
test "articles are grouped just if they match with their top lines or without" (
  tops: [TopLines; 2],
  rests: [Rest; 2],
  listed: Choice?,
) {
  lines = tops.map(top => top.map(line => line.text()))
  sentences = lines.map(top => top.map(line => "{line}."))
  (ours, theirs) = (rests[0].map(at => harbor[at]), rests[1].map(at => harbor[at]))
  for rest in [ours, theirs] {
    expected = are_grouped(ours, rest, listed)
      or are_grouped(sentences[0] + ours, sentences[1] + rest, listed)
    expect are_grouped(lines[0] + ours, lines[1] + rest, listed) == expected
  }
}
