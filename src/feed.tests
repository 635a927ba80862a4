import ./archives
import ./drafts { Edit, Line, Number, Para, Writer }
import ./samples { bees, chess, comet, harbor, ovens }

fn archive(articles: [List<Text>]) -> State {
  var state = archives.archive(articles)
  state.subscriptions.put(("ann", "coast"), Moment.epoch())
  state
}

// Returns the articles on each page of Ann's feed.
fn pages(state: State, limit: paging.PageSize, max_stories: Int) -> List<Text> {
  var found = List<Text>(), from = ""
  loop {
    feed = page(state, "ann", paging.Wanted { from, limit }, max_stories)
    found.push(feed.cards.map(card => card.article).join(""))
    from = feed.next else return found
  }
}

test "each story is on one page, in the place of its newest version" {
  state = archive([harbor, bees, [chess], [harbor[0]], [bees[0]]])
  expect pages(state, 20, 99) == ["bac"]
  expect pages(state, 2, 99) == ["ba", "c"]
  expect pages(state, 1, 99) == ["b", "a", "c"]
}

test "a page ends early after many read stories, and the next goes on from there" {
  var state = archive([harbor, [ovens], [chess], [comet]])
  for id in ["b", "c", "d"] { state.reads.put(("ann", id), Moment.epoch()) }
  expect pages(state, 20, 2) == ["", "a"]
}

test "muted stories take no room on a page, and many of them end it early" {
  var state = archive([harbor, [ovens], [chess], [comet]])
  for id in ["b", "c"] { state.mutes.put(("ann", id), Moment.epoch()) }
  expect pages(state, 2, 99) == ["da"]
  expect pages(state, 20, 2) == ["d", "a"]
}

// Returns the positions on Ann's card, if this were the only article that she had read.
fn shown_after(state: State, read: Str) -> List<Int> {
  var hers = copy state
  hers.reads.put(("ann", read), Moment.epoch())
  card = card_for(hers, "ann", hers.story_of(read)) else return []
  card.paragraphs.map(shown => shown.position)
}

fn texts(article: [Para]) -> List<Text> { article.map(para => para.text()) }

type Edits = List<Edit> where it.size <= 4
type Updating = in_another_title | after_withdrawing | by_correcting

// Ann takes only coast, and so can get just the update.
test "no late reprint hides a changed word, however it's trimmed or laid out" (
  lines: [Line; 3],
  changed: [Number; 2],
  edits: Edits,
  updating: Updating,
) {
  var writer = Writer()
  first = ([Line.fresh(6), Line.fresh(4)] + lines.list()).map(line => Para {
    sentences: [writer.sentence(line)],
  })

  var update = copy first, reprint = copy first
  writer.apply(edit update, :reword(changed[0], changed[1]))
  for change in edits { writer.apply(edit reprint, change) }

  // It's only a reprint if it has no news.
  pair = archive([texts(first), texts(reprint)])
  if archives.layout(pair) != "aa" or not shown_after(pair, "a").is_empty() { return }

  var state = archive([])
  archives.post(
    edit state,
    texts(first),
    if updating is :in_another_title { "city" } else { "coast" },
  )
  if updating is :after_withdrawing { state.withdraw("a", Moment.epoch()) }
  if updating is :by_correcting {
    archives.correct(edit state, "a", texts(update))
  } else {
    archives.post(edit state, texts(update))
  }

  archives.post(edit state, texts(reprint), "hill")

  expect shown_after(state, "a") == [changed[0] % 5]
  expect shown_after(state, "c").has(changed[0] % 5)
}
