import ./archives { archive, id_of, layout, post }
import ./novelty { new_paragraphs }
import ./readers { Reader }
import ./samples {
  chess, comet, copyright, harbor, numbered_line, numbered_sentence, ovens, preamble,
}
import ./state { Ruling }

const now = Moment.epoch()

// Does the background job's work, and returns how many batches that took.
fn finish_rechecks(edit state: State, max_words: Int = batch_words) -> Int {
  var batches = 0
  for id in state.passages.all().keys() {
    while state.passages.get(id)?.recheck is not none {
      recheck(edit state, id, now, max_words)
      batches += 1
    }
  }

  batches
}

test "listing a passage undoes the matches that rested on it, and dismissing it restores them" {
  var state = archive([preamble + [chess], preamble + [ovens], preamble + [chess]])
  expect layout(state) == "aaa"
  _ = save(edit state, copyright, :listed, now)
  expect finish_rechecks(edit state) == 1 and layout(state) == "aba"
  _ = save(edit state, copyright, :dismissed, now)
  expect finish_rechecks(edit state) == 1 and layout(state) == "aaa"
}

test "a recheck goes on in batches until it reaches the oldest article" {
  var state = archive([preamble + [chess], preamble + [ovens]])
  for number in 0..120 {
    post(edit state, ["Item {number} is all that there is today.", copyright])
  }

  _ = save(edit state, copyright, :listed, now)
  expect finish_rechecks(edit state, max_words: each(1, batch_words)) > 1
  expect layout(state).starts_with("abc")
}

// Returns the text of each passage that has been learned so far.
fn post_and_learn(edit state: State, paragraphs: List<Text>) -> List<Text> {
  post(edit state, paragraphs)
  learn_from(edit state, id_of(state.articles.size() - 1), now)
  _ = finish_rechecks(edit state)
  state.passages.all()
    .values()
    .filter(passage => passage.status is :learned)
    .map(passage => Text(passage.text))
}

test "text is learned from its third story, even if it's only part of a paragraph" {
  var state = archive([[chess, copyright], [chess, copyright]])
  expect post_and_learn(edit state, [ovens, copyright]).is_empty()
  expect post_and_learn(edit state, ["{comet} {copyright}"]) == [copyright]
}

test "learning a passage finds a match that it had hidden" {
  var state = archive([[chess, copyright], [harbor[0], harbor[1], chess], [ovens, copyright]])
  expect layout(state) == "abc"
  expect post_and_learn(edit state, [comet, copyright]) == [copyright] and layout(state) == "aacd"
}

test "a story's own text isn't learned, however often it's reprinted or separated" {
  var state = archive([harbor, harbor, harbor])
  for (a, b) in [("a", "b"), ("a", "c"), ("b", "c")] {
    stories.separate(edit state, a, b, Ruling { id: "1", editor: "eve", made_at: now })
  }

  expect post_and_learn(edit state, harbor).is_empty() and layout(state) == "abca"
}

test "a short sentence isn't learned, and nor is a dismissed passage" {
  var state =
    archive([[chess, "He died on Tuesday.", copyright], [ovens, "He died on Tuesday.", copyright]])
  _ = save(edit state, copyright, :dismissed, now)
  expect post_and_learn(edit state, [comet, "He died on Tuesday.", copyright]).is_empty()
}

test "nor is a dismissed passage of short sentences, when a post also has one by itself" {
  (short, refrain) = ("Tell us your news.", "Tell us your news. Tell us your news.")
  var state = archive([[chess, refrain], [ovens, refrain]])
  _ = save(edit state, ParagraphText(refrain), :dismissed, now)
  expect post_and_learn(edit state, [comet, refrain, short]).is_empty()
}

test "a passage that's listed whole is found where it's printed as short lines" (seed: u8) {
  lines = List.filled_by(3, line => numbered_line("s{seed}x{line}", 8))
  var state = archive([lines + [chess], lines + [ovens]])
  expect layout(state) == "aa"
  _ = save(edit state, ParagraphText(lines.join("\n")), :listed, now)
  _ = finish_rechecks(edit state)
  expect layout(state) == "ab"
}

// Posts three stories that each have an opening of their own, and then the shared paragraphs.
fn post_thrice(edit state: State, opening_words: Size, shared: List<Text>) -> List<Text> {
  for name in ["a", "b"] {
    expect post_and_learn(edit state, [numbered_sentence(name, opening_words)] + shared).is_empty()
  }

  post_and_learn(edit state, [numbered_sentence("c", opening_words)] + shared)
}

// Four of these come to under 200 words, which would make the three one story.
type Length = Int where 1 <= it <= 49

test "shared text is learned unless it's long and most of the article" (
  opening: Length,
  lengths: [Length; 4],
  is_merged: Bool,
) {
  sentences = List.filled_by(4, at => numbered_sentence("s{at}", lengths[at]))
  shared: List<Text> = if is_merged { [sentences.join(" ")] } else { sentences }
  words = lengths.sum()

  var state = State {}
  learned = post_thrice(edit state, opening, shared)
  if words > 80 and F64(words) > 0.75 * F64(opening + words) {
    expect learned.is_empty()
    _ = post_and_learn(edit state, shared)
    expect post_and_learn(edit state, shared).is_empty() and layout(state) == "aaaaa"
  } else if words < 8 {
    expect learned.is_empty()
  } else {
    expect learned.sorted().join("\n") == shared.join("\n")
    expect shared.all(text => text.words().count() < 8 or learned.has(text))
  }
}

test "80 words are learned, and so is three quarters of an article, but not more than both" {
  (opening, length, count) = each((1, 80, 1), (1, 81, 0), (30, 90, 1), (29, 90, 0))
  var state = State {}
  expect post_thrice(edit state, opening, [numbered_sentence("s", length)]).size == count
}

test "known boilerplate counts among an article's words, but not among those that it teaches" {
  (length, count) = each((80, 1), (120, 1), (121, 0))
  (footer, shared) = (numbered_sentence("f", 30), numbered_sentence("s", length))
  var state = State {}
  _ = save(edit state, ParagraphText(footer), each(:listed, :dismissed), now)
  expect post_thrice(edit state, 10, [shared, footer]).size == count
}

test "a sentence counts each time that the article has it" {
  var state = State {}
  expect post_thrice(edit state, 5, List.filled(3, numbered_sentence("s", 30))).is_empty()
}

test "an editor can list text that's too much of an article to be learned" {
  var state = State {}
  text = numbered_sentence("s", 100)
  expect post_thrice(edit state, 5, [text]).is_empty()
  _ = save(edit state, ParagraphText(text), :listed, now)
  for _ in 0..2 { _ = post_and_learn(edit state, [text]) }
  expect layout(state) == "abcde"
}

test "listing a passage undoes a match between briefs that each have only part of it" {
  parts: List<Text> = [numbered_sentence("a", 11), numbered_sentence("b", 11)]
  var state = archive([parts, parts])
  for name in ["a", "b"] {
    _ = save(edit state, ParagraphText(numbered_sentence(name, 20)), :listed, now)
  }

  _ = finish_rechecks(edit state)
  expect layout(state) == "ab"
}

test "listing a long passage undoes a match between long articles" {
  footer = numbered_sentence("f", 250)
  var state = archive([[chess, footer], [ovens, footer]])
  expect layout(state) == "aa"
  _ = save(edit state, ParagraphText(footer), :listed, now)
  _ = finish_rechecks(edit state)
  expect layout(state) == "ab"
}

// Returns whether two copies of a long standing text are still grouped once these are listed.
fn outlasts_listing(text: Text, passages: [Text]) -> Bool {
  var state = archive([[text], [text]])
  for passage in passages {
    _ = save(edit state, ParagraphText(passage), :listed, now)
    _ = finish_rechecks(edit state)
  }

  layout(state) == "aa"
}

test "listing a long text a sentence at a time undoes the match that rested on it" {
  for name in ["a", "b", "c", "d", "e"] {
    sentences = List.filled_by(36, at => numbered_sentence("{name}{at}", 6))
    expect not outlasts_listing(sentences.join(" "), sentences)
  }
}

type PieceLength = Int where 5 <= it <= 14

// The pieces are listed from the end or from the start, and the text may be a brief or not.
test "a match lasts just while 12 words in a row aren't boilerplate" (
  seed: u8,
  length: PieceLength,
  unlisted: PieceLength,
  is_long: Bool,
  is_backward: Bool,
) {
  count = (if is_long { 220 } else { 60 }) / length
  pieces = List.filled_by(count, at => numbered_sentence("s{seed}x{at}", length))
  text = (pieces + [numbered_sentence("own", unlisted)]).join(" ")
  listed = if is_backward { pieces.reversed() } else { pieces }
  expect outlasts_listing(text, listed) == (unlisted >= 12)
}

fn archive_with(passages: [Text], articles: [List<Text>]) -> State {
  var state = archive(articles)
  for passage in passages { _ = save(edit state, ParagraphText(passage), :listed, now) }
  _ = finish_rechecks(edit state)
  state
}

// What's new in an article to a reader of `harbor`, once these passages are listed.
fn news_with(passages: [Text], article: List<Text>) -> List<Size> {
  state = archive_with(passages, [harbor, article])
  versions = state.load_versions(["a", "b"])
  new_paragraphs(versions[1], Reader { state, seen: versions[..1] })
}

test "a short passage isn't new at the end of a paragraph" {
  rights = "All rights reserved."
  expect news_with([rights], [harbor[0], "{harbor[1]} {rights}"]).is_empty()
}

test "the short lines of a footer that's listed whole aren't new" {
  footer: List<Text> = [copyright, "Printed in Wales.", "Subscribe today"]
  expect news_with([footer.join("\n")], harbor + footer).is_empty()
}

test "nor do they make a match" {
  masthead = List.filled_by(10, at => "Desk{at}: Ann Lee")
  pages: List<List<Text>> = [["Picture of the week"] + masthead, ["The crossword"] + masthead]
  expect layout(archive_with([masthead.join("\n")], pages)) == "ab"
}

type LineLength = Int where 1 <= it <= 7
data FooterLine { length: LineLength, has_stop: Bool, runs_on: Bool }

fn lines_of(footer: [FooterLine]) -> List<Text> {
  List.filled_by(footer.size, at => {
    Text(
      numbered_sentence("f{at}", footer[at].length)
        .trim_suffix(if footer[at].has_stop { "" } else { "." })
    )
  })
}

// A line may share a paragraph with the sentence before it.
fn with_footer(take paragraphs: List<Text>, footer: [FooterLine], lines: [Text]) -> List<Text> {
  for at, line in lines {
    if footer[at].runs_on and (paragraphs.last() else "").ends_with(".") {
      paragraphs[paragraphs.size - 1].add(" {line}")
    } else {
      paragraphs.push(line)
    }
  }

  paragraphs
}

test "a listed footer is never news or a match, however it's listed and laid out" (
  footer: [FooterLine; 9],
  is_listed_whole: Bool,
) {
  lines = lines_of(footer)
  passages: List<Text> = if is_listed_whole { [lines.join("\n")] } else { lines }
  expect news_with(passages, with_footer(harbor, footer, lines)).is_empty()
  expect news_with(passages, with_footer([harbor[0], "Two sank."], footer, lines)) == [1]

  // A line with no stop can turn the first paragraph into a top line.
  brief = with_footer(["Two sank."], footer, lines)
  is_top_line = brief.size > 1 and brief[0].words().count() <= 12 and not brief[0].ends_with(".")
  expect news_with(passages, brief) == if is_top_line { [] } else { [0] }

  page = with_footer([], footer, lines)
  expect layout(archive_with(passages, [page, page])) == "ab"
}

type Footer = List<FooterLine> where 1 <= it.size <= 6

test "a footer of eight words or more is learned, however it's laid out" (
  footer: Footer,
  has_ornament: Bool,
) {
  lines = lines_of(footer)
  var state = State {}
  for name in ["a", "b", "c"] {
    var article = with_footer([numbered_sentence(name, 50)], footer, lines)
    if has_ornament { article.insert(article.size - 1, "* * *") }
    _ = post_and_learn(edit state, article)
  }

  learned = state.passages.all().values().map(passage => Text(passage.text))
  if footer.sum(line => line.length) >= 8 {
    expect news_with(learned, with_footer(harbor, footer, lines)).is_empty()
  } else {
    expect learned.is_empty()
  }
}

test "short paragraphs that are learned together are dismissed together, and for good" {
  footer: List<Text> = ["Editor:\nAnn Lee", "Printed in Wales", "Subscribe today"]
  var state = State {}
  learned = post_thrice(edit state, 30, footer)
  expect learned == ["Editor: Ann Lee\nPrinted in Wales\nSubscribe today"]
  _ = save(edit state, ParagraphText(learned[0]), :dismissed, now)
  expect post_and_learn(edit state, [chess] + footer).is_empty()
}

test "short paragraphs aren't learned if the story comes between them" {
  var state = State {}
  for name in ["a", "b", "c"] {
    article: List<Text> = [
      numbered_sentence("top", 7),
      numbered_sentence(name, 30),
      numbered_sentence("end", 7),
    ]
    expect post_and_learn(edit state, article).is_empty()
  }
}
