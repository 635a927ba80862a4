import ./archives
import ./samples { bakery, bees, chess, comet, harbor }

fn archive(articles: [List<Text>]) -> State {
  var state = archives.archive(articles)
  state.subscriptions.put(("ann", "coast"), Moment.epoch())
  state
}

// Returns the articles on each page of Ann's feed.
fn pages(state: State, limit: paging.PageSize, max_stories: Int) -> List<Text> {
  var found = List<Text>(), from = ""
  loop {
    feed = page(state, "ann", paging.Wanted { from, limit }, max_stories)
    found.push(feed.cards.map(card => card.article).join(""))
    from = feed.next else return found
  }
}

test "each story is on one page, in the place of its newest version" {
  state = archive([harbor, bees, [chess], [harbor[0]], [bees[0]]])
  expect pages(state, 20, 99) == ["bac"]
  expect pages(state, 2, 99) == ["ba", "c"]
  expect pages(state, 1, 99) == ["b", "a", "c"]
}

test "a page ends early after many read stories, and the next goes on from there" {
  var state = archive([harbor, [bakery], [chess], [comet]])
  for id in ["b", "c", "d"] { state.reads.put(("ann", id), Moment.epoch()) }
  expect pages(state, 20, 2) == ["", "a"]
}

test "muted stories take no room on a page, and many of them end it early" {
  var state = archive([harbor, [bakery], [chess], [comet]])
  for id in ["b", "c"] { state.mutes.put(("ann", id), Moment.epoch()) }
  expect pages(state, 2, 99) == ["da"]
  expect pages(state, 20, 2) == ["d", "a"]
}
