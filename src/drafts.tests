// Articles for the model, and the ways in which a title may change one. A word is a number.
pub type Sentence = List<Int>

// `has_stop` is false for a line such as a byline.
pub data Para { sentences: List<Sentence>, has_stop: Bool = true }

pub const not_word = 0

// A single letter, which always has a stop after it, and doesn't end a sentence by that.
pub const letter_word = -1

pub fn Para.words(self) -> List<Int> { @sentences.flatten() }

fn spell(word: Int) -> Text {
  if word == not_word { return "not" }
  if word == letter_word { "x" } else { "w{word}" }
}

pub fn Para.text(self) -> Text {
  sentences =
    @sentences.map(sentence => sentence.map(word => spell(word)).join(" ").replace("x ", "x. "))
  sentences.join(". ") + if @has_stop { "." } else { "" }
}

// A line that has no stop runs into the next one's first sentence.
pub fn run_together(lines: [Para]) -> Para {
  var para = copy lines[0]
  for next in lines[1..] {
    var added = copy next.sentences
    if not para.has_stop {
      para.sentences[para.sentences.size - 1].append(added.remove(0))
    }

    para = Para { sentences: para.sentences + added, has_stop: next.has_stop }
  }

  para.rejoined()
}

// Runs each sentence that ends in a single letter into the next.
pub fn Para.rejoined(self) -> Para {
  var sentences = List<Sentence>()
  for sentence in @sentences {
    if sentences.last()?.last() != letter_word { sentences.push([]) }
    sentences[sentences.size - 1].extend(sentence)
  }

  Para { ..self, sentences }
}

pub fn words_in(text: Str) -> List<Int> {
  text.replace(".", "").words().map(word => {
    if word == "x" { return letter_word }
    if word == "not" { not_word } else { word[1..].to_int() else panic("it came from `Para.text`") }
  })
}

// A Number that stands for an article, a paragraph or the like is taken modulo how many there are.
pub type Number = Int where 0 <= it < 7

// These are on both sides of the limits of five, eight and twelve words.
const lengths = [12, 8, 17, 7, 24, 4, 33]

// Any article may have a stock sentence. A fresh one is in no other, until it's reprinted.
pub type Line = stock(Number) | fresh(Number)

pub fn stock_sentence(number: Number) -> Sentence {
  List.filled_by(lengths[number], at => if number == 2 and at == 3 {
    not_word
  } else {
    100 * number + at + 1
  })
}

// Makes words that no article has had yet.
pub type Writer { used: Int = 1000 }

pub fn Writer.new() -> Writer { Writer {} }

fn Writer.fresh_words(edit self, count: Int) -> Sentence {
  @used += count
  List.filled_by(count, at => @used - at)
}

pub fn Writer.sentence(edit self, line: Line) -> Sentence {
  match line {
    :stock(number) => stock_sentence(number)
    :fresh(number) => @fresh_words(lengths[number])
  }
}

pub type Edit =
  | byline(Number)
  | add(Number, Line)
  | drop(Number)
  | merge(Number)
  | split(Number)
  | add_stop(paragraph: Number, word: Number)
  | end_in_letter(Number)
  | trim(paragraph: Number, start: Number, count: Number)
  | splice(paragraph: Number, count: Number)
  | reword(paragraph: Number, word: Number)

// With one more sentence, an article is still under 200 words.
const max_words = 160

pub fn Writer.apply(edit self, edit article: List<Para>, change: Edit) {
  size = article.size
  has_room = article.sum(para => para.words().size) <= max_words
  match change {
    :byline(number) => if has_room {
      line = List.filled_by(number * 2 + 1, at => 900 + at + number % 2 * 20)
      article.insert(0, Para { sentences: [line], has_stop: false })
    }
    :add(at, line) => if has_room {
      article.insert(size - at % (size + 1), Para { sentences: [@sentence(line)] })
    }
    :drop(at) => if size > 1 { _ = article.remove(at % size) }
    :merge(at) => if size > 1 {
      next = article.remove(at % (size - 1) + 1)
      article[at % (size - 1)] = run_together([article[at % (size - 1)], next])
    }
    :split(at) => if article[at % size].sentences.size > 1 {
      first = article[at % size].sentences.remove(0)
      article.insert(at % size, Para { sentences: [first] })
    }
    :add_stop(at, word) => if article[at % size].sentences[0].size > word + 1 {
      edit sentences = article[at % size].sentences
      rest = sentences[0].split_off(word + 1)
      sentences.insert(1, rest)
    }
    :end_in_letter(at) => {
      edit sentence = article[at % size].sentences[0]
      sentence[sentence.size - 1] = letter_word
    }
    :trim(at, start, count) => {
      edit sentence = article[at % size].sentences[0]
      from = start * 2 % sentence.size
      sentence.remove_range(from, from + min(count + 1, sentence.size - max(from, 1)))
    }
    // This runs two sentences into one, and cuts up to `count` words where they meet.
    :splice(at, count) => if article[at % size].sentences.size > 1 {
      edit sentences = article[at % size].sentences
      next = sentences.remove(1)
      sentences[0].extend(next[min(count, next.size - 1)..])
    }
    :reword(at, word) => {
      edit sentence = article[at % size].sentences[0]
      sentence[word * 2 % sentence.size] = @fresh_words(1)[0]
    }
  }

  article = article.map(para => para.rejoined())
}
