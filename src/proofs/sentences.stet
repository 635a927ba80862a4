// Lemmas for sentences.stet.
part of sentences

pub proof fn same_head(
  words: [Word],
  part_starts: [Size],
  tails: [List<Word>],
  f: pure fn(Run) -> Bool,
  g: pure fn(Run) -> Bool,
) {
  require every run: Run { f(run) == g(run) }
  decreases words.size
  claim plain_head_size(words, part_starts, tails, f)
    == plain_head_size(words, part_starts, tails, g)

  prove every start in part_starts {
    is_tail(words, start, tails, f) == is_tail(words, start, tails, g)
  }

  cut = longest_tail(words, part_starts, tails, f)
  prove cut == longest_tail(words, part_starts, tails, g)
  if cut < words.size { same_head(words[..cut], part_starts, tails, f, g) }
}
