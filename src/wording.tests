expect split_words("The mayor’s plan—“bold,” he said.")
  == ["the", "mayors", "plan", "bold", "he", "said"]

expect split_words("£1.5 million, or 1,500 each.") == ["£", "1.5", "million", "or", "1,500", "each"]
expect split_words("STRAẞE ﬁre cafe\u{301} har\u{ad}bor") == ["strasse", "fire", "café", "harbor"]
expect split_words("東京は晴れ。") == ["東", "京", "は", "晴", "れ"]
expect split_words("* * *").is_empty()

expect split_sentences(`He said "Go." It cost 1.5 pounds! Why? `)
  == [`He said "Go."`, "It cost 1.5 pounds!", "Why?"]

expect split_sentences(
  "Dr. J. Lee left No. 10 on Jan. 5. He said no. It's the mayor’s. It cost £5m. So"
) == ["Dr. J. Lee left No. 10 on Jan. 5.", "He said no.", "It's the mayor’s.", "It cost £5m.", "So"]

expect split_sentences("雨だ。風もある。") == ["雨だ。", "風もある。"]

expect Paragraph("Go. Dr. Lee left at 9 p.m. He got a B grade.").part_starts == [[], [0, 7]]
expect Paragraph("Dr. Lee left at 9 p.m.").part_starts.is_empty()

test "splitting into parts changes no word" (pieces: [Text; 3]) {
  text = pieces.join(" p.m. ")
  expect split_parts(text).flat_map(part => split_words(part)) == split_words(text)
}

test "runs overlap, and cross sentences" {
  runs = Paragraph("One two three. Four five six seven.").runs()
  expect runs.size == 3
  expect runs[1..] == Paragraph("two, THREE  four five six seven").runs()
}

test "a short paragraph is one run, and one with no words has none" {
  expect Paragraph("The end.").runs().size == 1
  expect Paragraph("The end.").runs() != Paragraph("End the.").runs()
  expect Paragraph("* * *").runs().is_empty()
}

test "splitting into sentences loses no word" (text: Text) {
  expect split_sentences(text).flat_map(sentence => split_words(sentence)) == split_words(text)
}

test "paragraphs that share twelve words share an anchor" (
  before: List<Word>,
  shared: [Word; 12],
  after: List<Word>,
) {
  left = Paragraph { sentences: [before, shared.list()] }
  right = Paragraph { sentences: [shared.list(), after] }
  expect left.anchors().any(anchor => right.anchors().has(anchor))
}
