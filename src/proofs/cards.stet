// Lemmas for cards.stet.
part of cards

pub proof fn same_fullness(
  paragraphs: [Paragraph],
  f: pure fn(Run) -> Bool,
  g: pure fn(Run) -> Bool,
) {
  require every run: Run { f(run) == g(run) }
  claim own_words(paragraphs, f) == own_words(paragraphs, g)

  prove every paragraph in paragraphs {
    own_words_of(paragraph, f) == own_words_of(paragraph, g)
  } by {
    same_own_words(paragraph, f, g)
  }
}

proof fn same_own_words(paragraph: Paragraph, f: pure fn(Run) -> Bool, g: pure fn(Run) -> Bool) {
  require every run: Run { f(run) == g(run) }
  claim own_words_of(paragraph, f) == own_words_of(paragraph, g)

  filter_same(
    range_list(0, paragraph.sentences.size),
    number => paragraph.own_words_in(number, f) > 0,
    number => paragraph.own_words_in(number, g) > 0,
  )
  prove every number, words in paragraph.sentences {
    words_before_boilerplate(paragraph, number, f) == words_before_boilerplate(paragraph, number, g)
  } by {
    same_head(words, paragraph.parts_of(number), [], f, g)
  }
}
