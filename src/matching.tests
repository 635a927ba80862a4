import ./samples { bakery, bees, chess, harbor, harbor_news, notice }
import ./top_lines

fn fingerprint(texts: [Text], boilerplate: [Text] = []) -> Fingerprint {
  known = Set.of(boilerplate.flat_map(text => Paragraph(text).runs()))
  Fingerprint(texts.map(text => Paragraph(text)), run => known.has(run))
}

fn top_lines_of(texts: [Text]) -> Size {
  top_lines.count(texts, texts.map(text => Paragraph(text)))
}

fn compare(a: [Text], b: [Text], boilerplate: [Text]) -> Int? {
  known = Set.of(boilerplate.flat_map(text => Paragraph(text).runs()))
  probe = Probe(a.map(text => Paragraph(text)), top_lines_of(a), run => known.has(run))
  probe.compare(b.map(text => Paragraph(text)), top_lines_of(b), run => known.has(run))
}

// This also checks that the shortcuts lose no match, whichever article is compared with the other.
fn matches(a: [Text], b: [Text], boilerplate: [Text] = []) -> Bool {
  (first, second) = (fingerprint(a, boilerplate), fingerprint(b, boilerplate))
  expect is_match(first, second) == is_match(second, first)
  rests = [a, b].map(texts => fingerprint(texts[top_lines_of(texts)..], boilerplate))
  is_found = is_match(first, second) or is_match(rests[0], rests[1])

  expected: Int? = if is_found { likeness(first, second) } else { none }
  expect compare(a, b, boilerplate) == expected and compare(b, a, boilerplate) == expected
  is_found
}

// Returns a paragraph with this many runs, none of which is in a paragraph with another `word`.
fn filler(word: Str, runs: Size) -> Text {
  List.filled_by(runs + run_length - 1, at => "{word}{at}").join(" ")
}

test "reprints, excerpts and updates match" {
  expect matches(harbor, harbor.map(text => text.upper_ascii().replace(",", ";")))
  expect matches(harbor, [harbor[0].replace("easterly ", ""), harbor[2], harbor[4]])
  expect matches(harbor, [harbor[2]])
  expect matches(harbor, [harbor_news] + harbor)
  expect matches(harbor, [harbor.join(" ")])
  expect matches([harbor[0], harbor[1], bakery], [harbor[0], harbor[1], chess])
}

test "different stories don't match, even if one quotes the other" {
  expect not matches(harbor, bees)
  expect not matches(harbor, [harbor[0]] + bees)
  expect not matches(["* * *"], ["* * *"])
}

test "a match takes twelve words, and half of the shorter article" {
  expect matches([filler("a", 8)], [filler("a", 8)])
  expect not matches([filler("a", 7)], [filler("a", 7)])
  shared: List<Text> = [filler("a", 10), filler("b", 10)]
  expect matches(shared + [filler("c", 20)], shared + [filler("d", 99)])
  expect not matches(shared + [filler("c", 21)], shared + [filler("d", 99)])
}

test "a shared footer isn't a match, even before it's known as boilerplate" {
  expect not matches([chess, notice], [bakery, notice])
  expect not matches(["{chess} {notice}"], ["{bakery} {notice}"])
  expect not matches(["By our staff", chess, notice], ["By our staff", bakery, notice])
  expect not matches(["Markets rose.", notice], ["It will snow.", notice])
}

test "nor is a shared introduction" {
  expect not matches([notice, chess], [notice, bakery])
  expect not matches([notice, chess], [bakery, notice])
  expect not matches([harbor[0], chess, notice], [harbor[0], bakery, notice])
}

test "a long story matches even if both versions have their own lead" {
  expect matches([chess, filler("a", 200)], [bakery, filler("a", 200)])
  expect not matches([chess, filler("a", 199)], [bakery, filler("a", 199)])
}

test "top lines don't count against a match, even in the shorter article's size" {
  lines: List<Text> = [filler("x", 8), filler("y", 8), filler("z", 8)]
  (enough, too_little) = (filler("a", 8) + ".", filler("a", 7) + ".")
  expect matches(lines + [enough], ["Staff report", enough, filler("b", 99)])
  expect not matches(lines + [too_little], ["Staff report", too_little, filler("b", 99)])
}

test "top lines that are shared still count toward a match" {
  line = filler("x", 4)
  expect matches([line, filler("a", 4)], [line, filler("a", 4)])
  expect not matches([line, filler("a", 4)], [filler("y", 4), filler("a", 4)])
}

test "known boilerplate doesn't count for a match, or against one" {
  expect not matches([notice, chess], [notice, bakery], [notice])
  expect not matches([notice], [notice], [notice])
  expect not matches([notice, harbor[0], chess], [notice, harbor[0], bakery], [notice, harbor[0]])
  (ours, theirs) = (filler("ours", 99), filler("theirs", 99))
  expect not matches([ours, chess], [theirs, chess])
  expect matches([ours, chess], [theirs, chess], [ours, theirs])
}

test "passages of boilerplate don't match where they're joined" {
  expect not matches([harbor.join(" ")], [harbor.join(" ")], harbor)
}

test "likeness is the share of runs that both have" {
  whole = fingerprint([filler("a", 10), filler("b", 30)])
  expect likeness(whole, whole) == 1_000_000
  expect likeness(whole, fingerprint([filler("a", 10)])) == 250_000
  expect likeness(fingerprint([]), fingerprint([])) == 0
}
