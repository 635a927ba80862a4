// Keeps the passages that say nothing about which story an article tells, such as a legal notice.
// When one changes, the articles that have it are grouped again.
import ./state { ParagraphText, Passage, PassageStatus, Recheck, State }
import ./stories
import ./wording { anchors_of, marks_of_passage, Paragraph, split_sentences, Word }

// Other writers wait for each batch of a recheck, so it stops once it has about this many words to
// compare, or this many articles. An article counts again for each of its matches.
pub const batch_words = 20_000
const batch_articles = 25

// Searching an article for a passage costs much less than comparing it with another.
const searches_per_comparison = 10

// Text is learned once this many unrelated stories have it, if it's long enough not to be chance.
const min_lineages = 3
const min_learned_words = 8

// This much is learned even if it's most of the article, as a footer can be of a brief.
const max_footer_words = 80

// Returns the passage's id, which is the same for any text with the same words.
pub fn save(edit state: State, text: ParagraphText, status: PassageStatus, now: Moment) -> Text {
  id = Paragraph(text).id()
  state.passages.put(id, Passage { text, status, recheck: Recheck { due: now } })
  id
}

// Regroups the next batch of the articles that have this passage, going from newest to oldest.
pub fn recheck(edit state: State, id: Str, now: Moment, max_words: Int = batch_words) {
  var passage = state.passages.get(id) else panic("passages are never removed")
  progress = passage.recheck else return
  marks = marks_of_passage(passage.text)

  // This looks at every article, since a long one may have the passage and no anchor within it.
  var affected = List<Text>(), words = 0, stopped_at: Text? = none
  for row in state.wordings.all().before(progress.before).reversed() {
    held = row.value().paragraphs.flat_map(paragraph => paragraph.marks())
    words += held.size.ceil_div(searches_per_comparison)
    if held.any(run => marks.has(run)) {
      affected.push(row.key())
      words += held.size * (state.matches_of(row.key()).size + 1)
    }

    if words >= max_words or affected.size == batch_articles {
      stopped_at = row.key()
      break
    }
  }

  stories.rematch(edit state, affected)
  passage.recheck = stopped_at.map(before => Recheck { due: max(now, progress.due) + 1ms, before })
  state.passages.put(id, passage)
}

// Saves each stretch of sentences that a new article shares with enough unrelated stories.
pub fn learn_from(edit state: State, article: Str, now: Moment) {
  // It leaves alone every passage that was there.
  claim every id: Text {
    if (old state).passages.row(id) is some(passage) { state.passages.row(id) == passage }
  }

  widespread = widespread_sentences(state, article)
  if widespread.is_empty() { return }

  var lessons = List<Text>()
  for lines in stretches(state, article, widespread) {
    invariant every text in lessons { state.passages.row(Paragraph(text).id()) is none }

    fresh = as_passages(lines).filter(text => not state.passages.has(Paragraph(text).id()))
    if count_words(fresh) >= min_learned_words { lessons.append(fresh) }
  }

  total = state.wording_of(article).sum(paragraph => paragraph.words().size)
  if is_the_story_itself(count_words(lessons), total) { return }
  for text in lessons { _ = save(edit state, ParagraphText(text), :learned, now) }
}

fn count_words(texts: [Text]) -> Int { texts.sum(text => Paragraph(text).words().size) }

// Returns the widespread sentences that are in a row, with a line for each of their paragraphs.
// A paragraph with no words, such as "* * *", doesn't end a stretch.
fn stretches(state: State, article: Str, widespread: Set<List<Word>>) -> List<List<Text>> {
  wording = state.wording_of(article)
  var found = List<List<Text>>(), lines = List<Text>()
  for position, paragraph in state.text_of(article) {
    if wording[position].words().is_empty() { continue }
    rows =
      split_sentences(paragraph).split_where(text => not widespread.has(Paragraph(text).words()))
    for at, row in rows {
      if at > 0 { found.push(replace(edit lines, [])) }
      if not row.is_empty() { lines.push(row.join(" ")) }
    }
  }

  found + [lines]
}

// A line that's long enough to be learned alone is a passage, so that it can be dismissed alone.
// Shorter ones in a row are the lines of one.
fn as_passages(lines: [Text]) -> List<Text> {
  lines.chunks_by(line => is_long_enough(line)).flat_map(row => {
    if is_long_enough(row[0]) { return row.list() }
    [row.map(line => line.lines().join(" ")).join("\n")]
  })
}

fn is_long_enough(line: Str) -> Bool { Paragraph(line).words().size >= min_learned_words }

// Versions that each have their own opening may not match, and so look like unrelated stories.
fn is_the_story_itself(shared_words: Int, article_words: Int) -> Bool {
  shared_words > max_footer_words and shared_words * 4 > article_words * 3
}

// Returns the article's sentences that enough unrelated stories have, and that no passage has yet.
// This counts lineages and not stories, or separating two reprints from a story would turn its
// whole text into boilerplate.
fn widespread_sentences(state: State, article: Str) -> Set<List<Word>> {
  paragraphs = state.wording_of(article)
  own_lineage = state.placement(article).lineage
  var lineages = Map<List<Word>, Set<Text>>()
  for paragraph in paragraphs {
    for number in paragraph.own_sentence_numbers(run => state.is_in_a_passage(run)) {
      lineages[paragraph.sentences[number]] = Set.of([own_lineage])
    }
  }

  anchors = anchors_of(paragraphs)
  for other in state.holders(anchors.filter(run => not state.is_boilerplate(run)), _ => true) {
    lineage = state.placement(other).lineage
    for paragraph in state.wording_of(other) {
      for sentence in paragraph.sentences {
        if edit lineages.get(sentence) is some(having) { having.add(lineage) }
      }
    }
  }

  lineages.retain((_, having) => having.size >= min_lineages)
  Set.of(lineages.keys())
}
