// A slow, plain model of SPEC.md and NOTES.md. It uses none of the program's code, and works
// everything out afresh from the words. Articles are numbered from 0, oldest first.
import ./drafts { letter_word, not_word, Para, run_together, Sentence }

type Run = List<Int>
pub data Piece { title: Text, paragraphs: List<Para>, corrects: Int? = none }

// `status` is "listed", "learned" or "dismissed".
pub data Passage { lines: List<Para>, status: Text }

pub fn Passage.words(self) -> List<Int> { @lines.flat_map(line => line.words()) }

pub type Model {
  pub articles: List<Piece> = [],
  pub withdrawn: Set<Int> = Set(),
  pub separated: List<(Int, Int)> = [],
  pub joined: List<(Int, Int)> = [],

  // Each passage is kept under its words.
  pub passages: Map<List<Int>, Passage> = Map(),
  pub taken: Set<Text> = Set(),
  pub read: Set<Int> = Set(),
  pub muted: Set<Int> = Set(),

  // For each article, the oldest that it's grouped with, and the oldest that it's related to by
  // any grouping that there has ever been.
  pub stories: List<Int> = [],
  pub lineages: List<Int> = [],
}

pub fn Model.all(self) -> List<Int> { numbers(@articles.size) }

fn numbers(count: Int) -> List<Int> { List.filled_by(count, at => Int(at)) }

fn runs_of(words: [Int]) -> List<Run> {
  if words.size < 5 { return [words.list()] }
  numbers(words.size - 4).map(at => words[at..at + 5].list())
}

fn Model.passage_runs(self, statuses: [Str]) -> Set<Run> {
  paras = @passages.values()
    .filter(passage => statuses.has(passage.status))
    .flat_map(passage => passage.lines + [run_together(passage.lines)])
  Set.of(
    paras.flat_map(para => runs_of(para.words()) + para.sentences.filter(each => each.size < 5))
  )
}

fn Model.boilerplate(self) -> Set<Run> { @passage_runs(["listed", "learned"]) }

// Returns the positions of the words that are within one of these runs, or short sentences.
fn covered(para: Para, known: Set<Run>) -> Set<Int> {
  var found = Set<Int>()
  for at, run in runs_of(para.words()) {
    if known.has(run) { found.extend(numbers(run.size).map(offset => at + offset)) }
  }

  for at, sentence in para.sentences {
    start = para.sentences[..at].flatten().size
    if known.has(sentence) {
      found.extend(numbers(sentence.size).map(offset => start + offset))
    }
  }

  found
}

fn own_runs(para: Para, known: Set<Run>) -> List<Run> {
  (runs, skipped) = (runs_of(para.words()), covered(para, known))
  numbers(runs.size)
    .filter(at => numbers(runs[at].size).all(offset => not skipped.has(at + offset)))
    .map(at => runs[at])
}

fn own_sentences(para: Para, known: Set<Run>) -> List<Sentence> {
  own_numbers(para, known).map(at => para.sentences[at])
}

fn own_numbers(para: Para, known: Set<Run>) -> List<Int> {
  skipped = covered(para, known)
  numbers(para.sentences.size).filter(at => {
    start = para.sentences[..at].sum(sentence => sentence.size)
    numbers(para.sentences[at].size).any(offset => not skipped.has(start + offset))
  })
}

// The runs of each paragraph, and of them all.
data Print { paragraphs: List<List<Run>>, runs: Set<Run> }

fn print_of(paragraphs: [Para], known: Set<Run>) -> Print {
  own = paragraphs.map(para => own_runs(para, known))
  Print { paragraphs: own, runs: Set.of(own.flatten()) }
}

fn without_top_lines(paragraphs: [Para]) -> [Para] {
  most = min(3, paragraphs.size - 1)
  paragraphs[
    paragraphs[..most].find_where(para => para.has_stop or para.words().size > 12) else most..
  ]
}

fn opens_within(a: Print, b: Print) -> Bool {
  numbers(a.paragraphs.size).all(at => {
    start = a.paragraphs[at].first_items(16)
    a.paragraphs[..at].count(runs => runs.size >= 4) >= 2
      or start.count(run => b.runs.has(run)) * 3 >= start.size
  })
}

fn is_match(a: Print, b: Print) -> Bool {
  shared = a.runs.count(run => b.runs.has(run))
  shared >= 8
    and (shared * 2 >= a.runs.size or shared * 2 >= b.runs.size)
    and (shared >= 200 or opens_within(a, b) or opens_within(b, a))
}

// Returns the pairs that match, with the most alike first.
fn Model.matches(self) -> List<(Int, Int)> {
  known = @boilerplate()
  whole = @articles.map(piece => print_of(piece.paragraphs, known))
  rest = @articles.map(piece => print_of(without_top_lines(piece.paragraphs), known))
  @all()
    .flat_map(a => @all().filter(b => a < b).map(b => (a, b)))
    .filter(((a, b)) => @articles[a].corrects is none or @articles[b].corrects is none)
    .filter(((a, b)) => is_match(whole[a], whole[b]) or is_match(rest[a], rest[b]))
    .map(((a, b)) => {
      shared = whole[a].runs.intersection(whole[b].runs).size
      (a, b, F64(shared) / F64(whole[a].runs.union(whole[b].runs).size))
    })
    .sorted_by(((a, b, likeness)) => (-likeness, a, b))
    .map(((a, b, _)) => (a, b))
}

fn merged(groups: [Int], a: Int, b: Int) -> List<Int> {
  groups.map(group => if group == max(groups[a], groups[b]) {
    min(groups[a], groups[b])
  } else {
    group
  })
}

// Returns an article's chain, from the first article as far as this one.
pub fn Model.chain_to(self, article: Int) -> List<Int> {
  source = @articles[article].corrects else return [article]
  @chain_to(source) + [article]
}

pub fn Model.regroup(edit self) {
  @stories = @all().map(at => @chain_to(at)[0])
  for (a, b) in @joined + @matches() {
    trial = merged(@stories, a, b)
    if @separated.all(((x, y)) => trial[x] != trial[y]) { @stories = trial }
  }

  for at in @all() { @lineages = merged(@lineages, at, @stories[at]) }
}

pub fn Model.post(edit self, take piece: Piece) {
  if piece.corrects is some(source) { @withdrawn.add(source) }
  @lineages.push(@articles.size)
  @articles.push(piece)
  @regroup()
  for passage in @lessons(@articles.size - 1) { @passages[passage.words()] = passage }
  @regroup()
}

// Returns the passages that an article teaches.
fn Model.lessons(self, article: Int) -> List<Passage> {
  (paragraphs, known) = (@articles[article].paragraphs, @boilerplate())
  runs = Set.of(paragraphs.flat_map(para => runs_of(para.words()))).difference(known)
  compared = @all().filter(other => {
    @articles[other].paragraphs.any(para => runs_of(para.words()).any(run => runs.has(run)))
  })

  ruled_on = @passage_runs(["listed", "learned", "dismissed"])
  common = paragraphs.flat_map(para => own_sentences(para, ruled_on)).filter(sentence => {
    having = compared.filter(other => @sentences(other).has(sentence))
    Set.of(having.map(other => @lineages[other])).size >= 3
  })

  passages = numbers(paragraphs.size)
    .flat_map(at => numbers(paragraphs[at].sentences.size).map(number => (at, number)))
    .split_where(((at, number)) => not common.has(paragraphs[at].sentences[number]))
    .map(row => passages_in(paragraphs, row).filter(passage => not @passages.has(passage.words())))
    .filter(row => row.sum(passage => passage.words().size) >= 8)
    .flatten()
  taught = passages.sum(passage => passage.words().size)
  is_too_much = taught > 80 and F64(taught) > 0.75 * F64(@sentences(article).flatten().size)
  if is_too_much { [] } else { passages }
}

// `row` has the paragraph and the number of each of some sentences in a row.
fn passages_in(paragraphs: [Para], row: [(Int, Int)]) -> List<Passage> {
  var passages = List<Passage>(), was_short = false
  for at, para in paragraphs {
    kept = numbers(para.sentences.size).filter(number => row.has((at, number)))
    if kept.is_empty() { continue }
    has_stop = para.has_stop or not kept.has(para.sentences.size - 1)
    line = Para { sentences: kept.map(number => para.sentences[number]), has_stop }
    is_short = line.words().size < 8
    if not (is_short and was_short) { passages.push(Passage { lines: [], status: "learned" }) }
    passages[passages.size - 1].lines.push(line)
    was_short = is_short
  }

  passages
}

// Returns false, and changes nothing, if the join is outranked.
pub fn Model.join(edit self, a: Int, b: Int) -> Bool {
  var trial = copy self
  trial.joined.push((a, b))
  trial.regroup()
  if trial.stories[a] != trial.stories[b] { return false }
  self = trial
  true
}

fn Model.runs(self, article: Int) -> List<Run> {
  @articles[article].paragraphs.flat_map(para => runs_of(para.words()))
}

// Returns none unless the article is a correction.
pub fn Model.still_in(self, article: Int) -> List<Int>? {
  source = try @articles[article].corrects
  paragraphs =
    @articles[source].paragraphs.filter(para => not @articles[article].paragraphs.has(para))
  runs = Set.of(@runs(source)).difference(Set.of(@runs(article)))
  @all()
    .filter(at => at != article and @stories[at] == @stories[article] and not @withdrawn.has(at))
    .filter(at => {
      @articles[at].paragraphs.any(para => paragraphs.has(para))
        or @runs(at).any(run => runs.has(run))
    })
}

// Tries every way of picking the sentence's words out of another.
fn can_be_cut(sentence: [Int], whole: Sentence) -> Bool {
  var ways: List<List<Int>> = [[]]
  for word in sentence {
    if ways.is_empty() { return false }
    places = numbers(whole.size).filter(at => whole[at] == word)
    ways =
      ways.flat_map(kept => places.filter(at => at > (kept.last() else -1)).map(at => kept + [at]))
  }

  ways.any(kept => not cuts_a_not([whole], kept))
}

fn is_quoted(sentence: [Int], sentences: [Sentence]) -> Bool {
  words = sentences.flatten()
  numbers(words.size).any(start => {
    words[start..].starts_with(sentence)
      and not cuts_a_not(sentences, numbers(sentence.size).map(at => start + at))
  })
}

// `kept` has positions among all the words of these sentences.
fn cuts_a_not(sentences: [Sentence], kept: [Int]) -> Bool {
  words = sentences.flatten()
  owners = numbers(sentences.size).flat_map(at => List.filled(sentences[at].size, at))
  nots = numbers(words.size).filter(at => words[at] == not_word)
  numbers(kept.size).any(at => {
    nots.any(cut => cut < kept[at] <= cut + 2 and owners[kept[at]] == owners[cut])
      and not kept[..at].last_items(2).any(before => nots.has(before))
  })
}

// A sentence, and all the words before it in its article.
data Placed { words: Sentence, before: List<Int> }

fn Model.place(self, article: Int, at: Int, number: Int) -> Placed {
  paragraphs = @articles[article].paragraphs
  earlier = paragraphs[..at].flat_map(para => para.sentences) + paragraphs[at].sentences[..number]
  Placed { words: paragraphs[at].sentences[number], before: earlier.flatten() }
}

fn Model.places(self, article: Int) -> List<Placed> {
  paragraphs = @articles[article].paragraphs
  numbers(paragraphs.size).flat_map(at => {
    numbers(paragraphs[at].sentences.size).map(number => @place(article, at, number))
  })
}

fn Model.has_sentence(self, article: Int, sentence: Placed) -> Bool {
  sentences = @sentences(article)
  is_quoted(sentence.words, sentences)
    or (sentence.words.size >= 5 and sentences.any(whole => can_be_cut(sentence.words, whole)))
    or follows_new_break(sentence, sentences)
}

// Tries a break at each place that comes after a "not" just as the sentence does.
fn follows_new_break(sentence: Placed, sentences: [Sentence]) -> Bool {
  for number, whole in sentences {
    for at in 1..whole.size {
      ending = (sentences[..number].flatten() + whole[..at]).last_items(2).list()
      first = ending.find(not_word) else continue
      if not sentence.before.ends_with(ending[first..]) { continue }
      rest = whole[at..].list()
      if (rest + sentences[number + 1..].flatten()).starts_with(sentence.words) { return true }
      if sentence.words.size >= 5 and can_be_cut(sentence.words, rest) { return true }
    }
  }

  false
}

fn Model.sentences(self, article: Int) -> List<Sentence> {
  @articles[article].paragraphs.flat_map(para => para.sentences)
}

// Returns the first article in this one's chain that has the sentence.
fn Model.age(self, article: Int, sentence: Sentence) -> Int {
  @chain_to(article).filter(at => @sentences(at).has(sentence))[0]
}

// Drops what follows a single letter for as long as that's boilerplate or one of these sentences.
fn head_of(sentence: Sentence, read: [Sentence], known: Set<Run>) -> Sentence {
  if not sentence[..sentence.size - 1].has(letter_word) { return sentence }
  var head = copy sentence
  loop {
    cuts = numbers(head.size).filter(at => at == 0 or head[at - 1] == letter_word).filter(at => {
      tail = head[at..].list()
      read.has(tail) or own_sentences(Para { sentences: [tail] }, known).is_empty()
    })

    head.truncate(cuts.first() else return head)
  }
}

fn rewords(later: Sentence, sentence: Sentence) -> Bool {
  later.count(word => sentence.has(word)) * 3 >= max(later.size, sentence.size) * 2
}

// `tails` are the sentences that have been read, and that follow a single letter in this one.
fn Model.is_reworded(
  self,
  sentence: Sentence,
  article: Int,
  read: Int,
  tails: [Sentence],
  known: Set<Run>,
) -> Bool {
  head = head_of(sentence, tails, known)
  @places(read).any(other => {
    var later = Placed { ..other, words: head_of(other.words, tails, known) }
    if not rewords(later.words, head) {
      if (head != sentence and later != other) or not rewords(other.words, sentence) {
        return false
      }

      later = other
    }

    age = @age(article, sentence)
    earlier = numbers(age).filter(at => @stories[at] == @stories[article])
    @age(read, other.words) > age
      and not @has_sentence(article, later)
      and (@articles[read].title == @articles[article].title
        or not @is_reprinted(other, read, earlier, known))
  })
}

// A version's top lines and boilerplate count as reprinted if all its other sentences are.
fn Model.is_reprinted(
  self,
  sentence: Placed,
  article: Int,
  earlier: [Int],
  known: Set<Run>,
) -> Bool {
  paragraphs = @articles[article].paragraphs
  body = numbers(paragraphs.size).last_items(without_top_lines(paragraphs).size).list()
  @repeats(sentence, earlier, known) or body.all(at => {
    own_numbers(paragraphs[at], known)
      .all(number => @repeats(@place(article, at, number), earlier, known))
  })
}

fn Model.repeats(self, sentence: Placed, articles: [Int], known: Set<Run>) -> Bool {
  head = Placed {
    ..sentence,
    words: head_of(sentence.words, @tails(sentence.words, articles), known),
  }

  articles.any(article => @has_sentence(article, sentence) or @has_sentence(article, head))
}

fn Model.tails(self, sentence: Sentence, articles: [Int]) -> List<Sentence> {
  articles.flat_map(article => @sentences(article)).filter(whole => {
    numbers(sentence.size).any(at => sentence[at..].starts_with([letter_word] + whole))
  })
}

fn Model.is_seen(self, sentence: Placed, article: Int, seen: [Int], known: Set<Run>) -> Bool {
  tails = @tails(sentence.words, seen)
  head = Placed { ..sentence, words: head_of(sentence.words, tails, known) }
  head.words.is_empty() or seen.any(read => {
    @has_sentence(read, sentence)
      or @has_sentence(read, head)
      or @is_reworded(sentence.words, article, read, tails, known)
  })
}

// `status` is "unread", "new_paragraphs" or "corrected".
pub data Card {
  story: Int,
  status: Text,
  article: Int,
  paragraphs: List<(Int, Text)>,
  other_versions: List<Int>,
}

// Returns none if this version has nothing to show.
fn Model.card(self, article: Int, available: [Int], known: Set<Run>) -> Card? {
  story = @stories[article]
  is_unread = not @read.any(at => @stories[at] == story)
  seen = @read.filter(at => @lineages[at] == @lineages[article])
  paragraphs = @articles[article].paragraphs
  shown = numbers(paragraphs.size).filter(at => {
    is_unread or own_numbers(paragraphs[at], known).any(number => {
      not @is_seen(@place(article, at, number), article, seen.keys(), known)
    })
  })

  top_lines = paragraphs.size - without_top_lines(paragraphs).size
  if not is_unread and shown.all(at => at < top_lines) { return none }
  @show(article, if is_unread { "unread" } else { "new_paragraphs" }, shown, available)
}

// Returns none unless this is a correction that's owed.
fn Model.corrected_card(self, article: Int, available: [Int]) -> Card? {
  if not @chain_to(article).any(at => at != article and @read.has(at)) { return none }
  seen = @read.filter(at => {
    groups = if @articles[at].corrects is none { @lineages } else { @stories }
    groups[at] == groups[article]
  })

  paragraphs = @articles[article].paragraphs
  shown = numbers(paragraphs.size).filter(at => {
    not seen.any(read => @articles[read].paragraphs.has(paragraphs[at]))
  })

  if shown.is_empty() { none } else { @show(article, "corrected", shown, available) }
}

fn Model.show(self, article: Int, status: Str, shown: [Int], available: [Int]) -> Card {
  story = @stories[article]
  Card {
    story,
    status,
    article,
    paragraphs: shown.map(at => (at, @articles[article].paragraphs[at].text())),
    other_versions: available.filter(at => @stories[at] == story and at != article),
  }
}

pub fn Model.feed(self) -> List<Card> {
  known = @boilerplate()
  available = @all().filter(at => @taken.has(@articles[at].title) and not @withdrawn.has(at))
  Set.of(available.reversed().map(at => @stories[at])).filter_map(story => {
    versions = available.filter(at => @stories[at] == story)
    if versions.filter_map(at => @corrected_card(at, available)).last() is some(owed) {
      return owed
    }

    if @muted.any(at => @stories[at] == story) { return none }
    versions
      .filter_map(at => @card(at, available, known))
      .sorted_by(card => {
        own = @articles[card.article].paragraphs.flat_map(para => own_sentences(para, known))
        (own.sum(sentence => head_of(sentence, [], known).size), card.article)
      })
      .pop()
  })
}
