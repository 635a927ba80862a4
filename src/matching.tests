import ./samples { bees, chess, copyright, harbor, harbor_news, numbered_line, ovens }
import ./top_lines

fn fingerprint(texts: [Text], boilerplate: [Text] = []) -> Fingerprint {
  known = Set.of(boilerplate.flat_map(text => Paragraph(text).runs()))
  Fingerprint(texts.map(text => Paragraph(text)), run => known.has(run))
}

fn top_lines_of(texts: [Text]) -> Size {
  top_lines.count(texts, texts.map(text => Paragraph(text)))
}

fn compare(a: [Text], b: [Text], boilerplate: [Text]) -> Int? {
  known = Set.of(boilerplate.flat_map(text => Paragraph(text).runs()))
  probe = Probe(a.map(text => Paragraph(text)), top_lines_of(a), run => known.has(run))
  probe.compare(b.map(text => Paragraph(text)), top_lines_of(b), run => known.has(run))
}

// This also checks that the shortcuts lose no match, whichever article is compared with the other.
fn matches(a: [Text], b: [Text], boilerplate: [Text] = []) -> Bool {
  (first, second) = (fingerprint(a, boilerplate), fingerprint(b, boilerplate))
  expect is_match(first, second) == is_match(second, first)
  rests = [a, b].map(texts => fingerprint(texts[top_lines_of(texts)..], boilerplate))
  is_found = is_match(first, second) or is_match(rests[0], rests[1])

  expected: Int? = if is_found { likeness(first, second) } else { none }
  expect compare(a, b, boilerplate) == expected and compare(b, a, boilerplate) == expected
  is_found
}

fn line_of_runs(name: Str, runs: Size) -> Text { numbered_line(name, runs + run_length - 1) }

test "reprints, excerpts and updates match" {
  expect matches(harbor, harbor.map(text => text.upper_ascii().replace(",", ";")))
  expect matches(harbor, [harbor[0].replace("easterly ", ""), harbor[2], harbor[4]])
  expect matches(harbor, [harbor[2]])
  expect matches(harbor, [harbor_news] + harbor)
  expect matches(harbor, [harbor.join(" ")])
  expect matches([harbor[0], harbor[1], ovens], [harbor[0], harbor[1], chess])
}

test "different stories don't match, even if one quotes the other" {
  expect not matches(harbor, bees)
  expect not matches(harbor, [harbor[0]] + bees)
  expect not matches(["* * *"], ["* * *"])
}

test "a match takes twelve words, and half of the shorter article" {
  expect matches([line_of_runs("a", 8)], [line_of_runs("a", 8)])
  expect not matches([line_of_runs("a", 7)], [line_of_runs("a", 7)])
  shared: List<Text> = [line_of_runs("a", 10), line_of_runs("b", 10)]
  expect matches(shared + [line_of_runs("c", 20)], shared + [line_of_runs("d", 99)])
  expect not matches(shared + [line_of_runs("c", 21)], shared + [line_of_runs("d", 99)])
}

test "a shared footer isn't a match, even before it's known as boilerplate" {
  expect not matches([chess, copyright], [ovens, copyright])
  expect not matches(["{chess} {copyright}"], ["{ovens} {copyright}"])
  expect not matches(["By our staff", chess, copyright], ["By our staff", ovens, copyright])
  expect not matches(["Markets rose.", copyright], ["It will snow.", copyright])
}

test "nor is a shared introduction" {
  expect not matches([copyright, chess], [copyright, ovens])
  expect not matches([copyright, chess], [ovens, copyright])
  expect not matches([harbor[0], chess, copyright], [harbor[0], ovens, copyright])
}

test "a long story matches even if both versions have their own lead" {
  expect matches([chess, line_of_runs("a", 200)], [ovens, line_of_runs("a", 200)])
  expect not matches([chess, line_of_runs("a", 199)], [ovens, line_of_runs("a", 199)])
}

test "top lines don't count against a match, even in the shorter article's size" {
  lines: List<Text> = [line_of_runs("x", 8), line_of_runs("y", 8), line_of_runs("z", 8)]
  (enough, too_little) = (line_of_runs("a", 8) + ".", line_of_runs("a", 7) + ".")
  expect matches(lines + [enough], ["Staff report", enough, line_of_runs("b", 99)])
  expect not matches(lines + [too_little], ["Staff report", too_little, line_of_runs("b", 99)])
}

test "top lines that are shared still count toward a match" {
  line = line_of_runs("x", 4)
  expect matches([line, line_of_runs("a", 4)], [line, line_of_runs("a", 4)])
  expect not matches([line, line_of_runs("a", 4)], [line_of_runs("y", 4), line_of_runs("a", 4)])
}

test "known boilerplate doesn't count for a match, or against one" {
  expect not matches([copyright, chess], [copyright, ovens], [copyright])
  expect not matches([copyright], [copyright], [copyright])
  expect not matches(
    [copyright, harbor[0], chess],
    [copyright, harbor[0], ovens],
    [copyright, harbor[0]],
  )
  (ours, theirs) = (line_of_runs("ours", 99), line_of_runs("theirs", 99))
  expect not matches([ours, chess], [theirs, chess])
  expect matches([ours, chess], [theirs, chess], [ours, theirs])
}

test "passages of boilerplate don't match where they're joined" {
  expect not matches([harbor.join(" ")], [harbor.join(" ")], harbor)
}

test "likeness is the share of runs that both have" {
  whole = fingerprint([line_of_runs("a", 10), line_of_runs("b", 30)])
  expect likeness(whole, whole) == 1_000_000
  expect likeness(whole, fingerprint([line_of_runs("a", 10)])) == 250_000
  expect likeness(fingerprint([]), fingerprint([])) == 0
}
