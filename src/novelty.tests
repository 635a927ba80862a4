import ./archives { listing }
import ./samples { closing, copyright, harbor, harbor_news, numbered_line, numbered_words, repairs }
import ./wording { Paragraph }

// This has no top lines, so that a short first paragraph is judged like any other.
fn version(id: Str, texts: [Text]) -> Version {
  Version { id, title: "coast", paragraphs: texts.map(text => Paragraph(text)), top_lines: 0 }
}

// What's new in a later version, for someone who has read an earlier one.
fn news(later: [Text], earlier: [Text], listed: [Text] = [copyright]) -> List<Size> {
  new_paragraphs(version("2", later), Reader {
    state: listing(listed),
    seen: [version("1", earlier)],
  })
}

// The reverse: what's new in an earlier version, for someone who has read a later one.
fn missed(earlier: [Text], later: [Text], listed: [Text] = []) -> List<Size> {
  new_paragraphs(version("1", earlier), Reader {
    state: listing(listed),
    seen: [version("2", later)],
  })
}

test "added paragraphs are new" {
  expect news([harbor_news] + harbor, harbor) == [0]
  expect news(harbor, [harbor[0], harbor[2]]) == [1, 3, 4]
  expect news([harbor[0], "{harbor[1]} Two sank."], harbor) == [1]
}

test "restyled, moved, merged, split and trimmed paragraphs aren't new" {
  expect news(harbor.reversed().map(text => text.upper_ascii().replace(",", " -")), harbor)
    .is_empty()
  expect news([harbor.join(" ")], harbor).is_empty()
  expect news(harbor, [harbor.join(" ")]).is_empty()
  expect news(["Their owners spent the morning hauling wreckage.", "Nobody was hurt."], harbor)
    .is_empty()
}

test "a changed word is new" {
  expect news([harbor[1].replace("Twelve", "Twenty")], harbor) == [0]
  expect news([harbor[2].replace("did not", "did")], harbor) == [0]
  expect news(["It will cost 5 million in all."], ["It will cost 1.5 million in all."]) == [0]
}

test "a short sentence isn't taken for a cut of a long one" {
  expect news(["The council fell."], harbor) == [0]
}

test "boilerplate and ornaments aren't new" {
  expect news(harbor + ["* * *", copyright], harbor).is_empty()
  expect news(["{harbor[0]} {copyright}"], harbor).is_empty()
  expect news(["{copyright} Two sank."], harbor) == [0]
}

test "an old wording isn't new to someone who has read a later one" {
  expect missed(harbor, harbor.map(text => text.replace("Twelve", "Twenty"))).is_empty()
}

test "what a later excerpt left out is new" {
  expect missed(harbor, harbor[..3]) == [3, 4]
  expect missed([harbor[0]], [harbor[0].replace("after three days of easterly gales", "")]) == [0]
  scores: List<Text> = ["The first match was won by Coast.", "The second match was won by Coast."]
  expect missed(scores, scores[..1]) == [1]
}

test "nothing is new after any cuts that leave five words in each sentence" (kept: [Bool; 40]) {
  words = numbered_words("a", 40)
  cut = List.filled_by(40, at => at).filter(at => kept[at] or at % 8 == 0).map(at => words[at])
  expect news([cut.join(" ")], [words.join(" ")]).is_empty()
}

// `kept` says which words of two sentences are left, as one sentence.
test "a cut that draws on two sentences is new, unless its words are in a row" (kept: [Bool; 14]) {
  words = numbered_words("a", 14)
  read = [words[..7].join(" "), words[7..].join(" ")].join(each(". ", "? ", ".” ", "。"))
  left = List.filled_by(14, at => at).filter(at => kept[at])
  [first, .., last] = left else return
  is_in_a_row = last - first + 1 == left.size
  is_from_one = left.size >= 5 and (last < 7 or first >= 7)
  expect news([left.map(at => words[at]).join(" ")], [read]).is_empty()
    == (is_in_a_row or is_from_one)
}

test "a trim that keeps a \"not\" isn't new, though it cuts the word after it" {
  read: List<Text> = ["The council has not yet decided on a route for the road."]
  expect news(["The council has not decided on a route for the road."], read).is_empty()
}

test "cutting a \"not\" is new, though the word after it is cut too" {
  expect news(
    ["The council has decided on a route."],
    ["The council has not yet decided on a route."],
  ) == [0]
  expect news(["The coast road is open to cars."], ["The coast road is no longer open to cars."])
    == [0]
}

test "cutting a \"not\" isn't new if another then covers the same words" {
  read: List<Text> = ["The driver was not charged and never arrested."]
  expect news(["The driver was not arrested."], read).is_empty()
}

test "cutting a whole clause that has a \"not\" isn't new" {
  read: List<Text> = [
    "Their owners, who had not been warned at all, spent the morning on the shingle.",
  ]
  expect news(["Their owners spent the morning on the shingle."], read).is_empty()
}

test "merged paragraphs aren't new, though the first has no full stop" {
  first = each("The mayor told the meeting:", "What happens next", "Two eggs")
  read: List<Text> = [first, "“We will rebuild the wall.”"]
  expect news([read.join(" ")], read).is_empty()
}

test "paragraphs that are trimmed and merged aren't new, in any language's punctuation" {
  (cut, kept, next) = each(
    ("„Ja, ", "wir bauen die Mauer wieder auf.“", "Der Rat tagt am Freitag."),
    ("कल ", "बंदरगाह की दीवार गिर गई।", "परिषद शुक्रवार को बैठक करेगी।"),
  )
  expect news(["{kept} {next}"], ["{cut}{kept}", next]).is_empty()
}

const endings: List<Text> = [
  "", ":", ",", " —", ".", "?”", ".“", "!«", "…", "।", "؟", "۔", "。", "．",
]

type Ending = Int where 0 <= it < 14
type Length = Int where 1 <= it <= 7
data Line { length: Length, ending: Ending, breaks_before: [Bool; 2] }

fn lay_out(lines: [Line], edition: Size) -> List<Text> {
  var paragraphs = List<Text>()
  for number, line in lines {
    text = numbered_line("line{number}", line.length) + endings[line.ending]
    if number == 0 or line.breaks_before[edition] {
      paragraphs.push(text)
    } else {
      paragraphs[paragraphs.size - 1].add(" {text}")
    }
  }

  paragraphs
}

test "nothing is new in the same text with other paragraph breaks" (lines: [Line; 5]) {
  expect news(lay_out(lines, 1), lay_out(lines, 0)).is_empty()
}

test "a changed word after an abbreviation is new, though it's elsewhere in the article" {
  lead = "Mr. Smith counted 14 boats."
  (first, changed) = each(
    ("The fine was paid by Mr. Jones.", "The fine was paid by Mr. Smith."),
    ("The inquiry opens on Jan. 12.", "The inquiry opens on Jan. 14."),
  )
  expect news([lead, changed], [lead, first]) == [1]
}

test "a trim after an abbreviation isn't new" {
  expect news(["Dr. Lee resigned on Friday."], ["Dr. Lee, 54, resigned on Friday."]).is_empty()
}

// Each has a ^ where some titles print a period and others don't.
const phrases: List<Text> = [
  "Mr^ Lee", "Mrs^ Lee", "Dr^ Fox", "PROF^ Fox", "St^ Ives", "(Sgt^ Lee)", "J^ Fox", "É^ Ives",
  "Jan^ 12", "Sept^ 14", "No^ 12", "Lee v^ Fox", "Lee", "Fox", "14", "met", "in May",
]

type Phrase = Int where 0 <= it < 17
type Phrases = List<Phrase> where 1 <= it.size <= 4

fn print(sentences: [Phrases], period: Str) -> List<Text> {
  sentences.map(sentence => sentence.map(at => phrases[at]).join(" ").replace("^", period) + ".")
}

// Takes off each whole sentence of `read` that ends this one after a single letter's stop.
fn without_tails(sentence: Str, read: [Text]) -> Text {
  for tail in read.sorted_by(each => -each.size) {
    head = sentence.strip_suffix(" {tail}") else continue
    if ["J.", "É.", "v."].any(letter => head.ends_with(letter)) { return without_tails(head, read) }
  }

  sentence
}

test "an abbreviation's period makes no difference, unless a read sentence follows a letter's" (
  earlier: [Phrases; 4],
  later: [Phrases; 4],
) {
  (read, plainly_read) = (print(earlier, "."), print(earlier, ""))
  expected = news(print(later, ""), plainly_read)
  expect news(print(later, ""), read) == expected

  heads = print(later, ".").map(text => without_tails(text, read).replace(".", ""))
  expect news(print(later, "."), read) == expected.filter(at => news(heads, plainly_read).has(at))
}

expect news(["Lee v. Fox Mr. Lee."], ["Lee v. Fox.", "Fox Mr. Lee."]).is_empty()

const vocabulary: List<Text> = ["not", "no", "never", "boats", "may", "leave"]
const gaps: List<Text> = [" ", ", ", ". ", "\n", ".\n", ".\n* * *\n"]

type Choice = Int where 0 <= it < 6
data SetWord { word: Choice, gaps_after: [Choice; 2] }

fn typeset(words: [SetWord], edition: Size) -> List<Text> {
  text = words.map(each => vocabulary[each.word] + gaps[each.gaps_after[edition]]).join("")
  text.lines().map(line => Text(line))
}

test "nothing is new in the same words, wherever sentences and paragraphs end" (
  words: [SetWord; 12],
) {
  expect news(typeset(words, 1), typeset(words, 0)).is_empty()
  expect missed(typeset(words, 1), typeset(words, 0)).is_empty()
}

// The break leaves five words or more on each side, and the "not" is close to it.
test "a new break makes no difference to whether a trim is new" (cut: [Choice; 2], place: Choice) {
  words = List.filled_by(18, at => if at == 7 { "not" } else { "word{at}" })
  left = List
    .filled_by(18, at => at)
    .filter(at => not cut.any(each => each + 6 == at))
    .map(at => words[at])
  broken: List<Text> = [left[..5 + place].join(" "), left[5 + place..].join(" ")]
  read: List<Text> = [words.join(" ")]
  expect news(broken, read).is_empty() == news([left.join(" ")], read).is_empty()
}

test "the words before a single letter's stop are judged by themselves" {
  read: List<Text> = ["Police closed the north quay at 9 p.m. Nobody was on it.", repairs]
  tail = each(repairs, copyright)
  expect news(["{closing} {tail}"], read).is_empty()
  expect news(["{closing.replace("9", "10")} {tail}"], read) == [0]
}

test "they aren't if the letter has no stop, or what follows is only part of a sentence" {
  read: List<Text> = [
    "The council has chosen Plan B.",
    "Nobody spoke.",
    "Repairs will begin in May or June.",
  ]
  expect news(["The council has chosen Plan B. {read[2]}"], read).is_empty()
  expect news(["The council has chosen Plan B {read[2]}"], read) == [0]
  expect news(["The council has chosen Plan B. {repairs}"], read) == [0]
}

test "a day isn't boilerplate because a passage has it after the same time" {
  passage = "Our lines close at 9 p.m. Friday."
  expect news(["{closing} Friday."], ["{closing} Tuesday."], listed: [passage]) == [0]
}

test "boilerplate after a single letter's stop neither makes a rewording nor hides one" {
  older = "It shut at 9 p.m. {each("", copyright)}"
  (later, is_rewording) = each(("It shut at 10 p.m.", true), ("Help came by 8 a.m.", false))
  read = "{later} {each("", copyright)}"
  expect missed([older], [read], listed: [copyright]).is_empty() == is_rewording
}
