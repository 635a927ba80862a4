// Lemmas for sentences.stet.
part of sentences

pub proof fn same_head(
  words: [Word],
  part_starts: [Size],
  tails: [List<Word>],
  f: pure fn(Run) -> Bool,
  g: pure fn(Run) -> Bool,
) {
  require every run: Run { f(run) == g(run) }
  decreases words.size
  claim plain_head_size(words, part_starts, tails, f)
    == plain_head_size(words, part_starts, tails, g)

  prove every start in part_starts {
    is_tail(words, start, tails, f) == is_tail(words, start, tails, g)
  }

  same_first(
    part_starts,
    start => is_tail(words, start, tails, f),
    start => is_tail(words, start, tails, g),
  )
  if part_starts.first_where(start => is_tail(words, start, tails, f)) is some(cut) {
    same_head(words[..cut], part_starts, tails, f, g)
  }
}

proof fn same_first(starts: [Size], f: fn(Size) -> Bool, g: fn(Size) -> Bool) {
  require every start in starts { f(start) == g(start) }
  claim starts.find_where(f) == starts.find_where(g)
}
