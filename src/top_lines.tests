fn top_lines(texts: [Text]) -> Size { count(texts, texts.map(text => Paragraph(text))) }

const lead = "The wall fell."

test "top lines are among the first three paragraphs, with only top lines above them" {
  expect top_lines([lead, "By Ann", lead]) == 0
  expect top_lines(["Weather", lead, "By Ann", lead]) == 1
  expect top_lines(["Weather", "* * *", "By Ann", "Pictures by Bo", lead]) == 3
}

test "the last paragraph isn't a top line" {
  expect top_lines(["By Ann"]) == 0
  expect top_lines(["Weather", "By Ann"]) == 1
  expect top_lines(["Weather", "By Ann", "The wall fell"]) == 2
}

test "a top line's words are counted as they are for matching" {
  expect top_lines(["1 2 3 4 5 6 7 8 9 10 11 — 12", lead]) == 1
  expect top_lines(["1 2 3 4 5 6 7 8 9 10 11 twenty-one", lead]) == 0
}

test "a line that ends as a sentence does isn't a top line" {
  stop = each(".", "?", "!", "…", "...", "。", "？", "！", "؟", "।")
  closers = each("", " \n", `"`, "'", "’”", ")", "]", "}", ")”", "“", "\u{a0}»", "」", "\u{200f}")
  expect top_lines(["It fell{stop}{closers}", lead]) == 0
  expect top_lines(["It fell{closers}", lead]) == 1
}

test "a stop that's within a line doesn't end it" {
  line = each("By J. Smith", "What now? (analysis)", "Yahoo! News:", "Smith & Co.,")
  expect top_lines([line, lead]) == 1
}
