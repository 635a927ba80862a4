// The terms that the claims in feed.stet use, which say what a feed should hold from the stored
// rows.
import ./cards
import ./feed { Card }
import ./novelty_rules { hides_nothing, must_bring_back }
import ./readers { Reader }
import ./sentences { plain_sentence }
import ./state { State }
import ./top_lines
import ./trim_rules { is_read_among }
import ./versions { Version }

// Whether the article is a version of the story, in a title that the subscriber takes, and hasn't
// been withdrawn.
pub spec fn can_get(state: State, subscriber: Str, story: Str, id: Str) -> Bool {
  state.story_row(id) == story
    and state.withdrawals.row(id) is none
    and state.articles.row(id) is some(article)
    and state.subscriptions.row((subscriber, article.title)) is not none
}

// Whether this is the newest version of the story that the subscriber can get.
pub spec fn is_place_of(state: State, subscriber: Str, story: Str, id: Str) -> Bool {
  can_get(state, subscriber, story, id) and every other: Text {
    if can_get(state, subscriber, story, other) { other <= id }
  }
}

pub spec fn is_newest_first(state: State, subscriber: Str, shown: [Card]) -> Bool {
  every lower in 0..shown.size {
    every upper in 0..lower {
      every ids: (Text, Text) {
        if is_place_of(state, subscriber, shown[upper].story, ids.0)
            and is_place_of(state, subscriber, shown[lower].story, ids.1) {
          ids.0 > ids.1
        }
      }
    }
  }
}

// A page goes down to its `next`, and the following one starts just below that.
pub spec fn is_on_page(id: Str, from: Str, next: Text?) -> Bool {
  (from.is_empty() or id < from) and if next is some(lowest) { lowest <= id }
}

// Whether the subscriber has read this article, and it has ever been grouped with the story.
pub spec fn has_seen(state: State, subscriber: Str, story: Str, id: Str) -> Bool {
  state.reads.row((subscriber, id)) is not none
    and state.placements.row(id) is some(placement)
    and placement.lineage == state.placements.row(story)?.lineage
}

pub spec fn has_read(state: State, subscriber: Str, story: Str) -> Bool {
  any id: Text {
    has_seen(state, subscriber, story, id) and state.story_row(id) == story
  }
}

// Whether the subscriber has muted any article that's now in the story, even one they can't get.
pub spec fn has_muted(state: State, subscriber: Str, story: Str) -> Bool {
  any id: Text {
    state.mutes.row((subscriber, id)) is not none and state.story_row(id) == story
  }
}

// Whether this article counts as read, in judging which of the story's corrections are owed.
// Another story's correction never does, even if the two stories were once grouped.
pub spec fn has_been_told(state: State, subscriber: Str, story: Str, id: Str) -> Bool {
  has_seen(state, subscriber, story, id)
    and if state.corrections.row(id) is not none { state.story_row(id) == story }
}

// Whether this is a correction that's owed to the subscriber.
pub spec fn is_owed(state: State, subscriber: Str, story: Str, id: Str) -> Bool {
  can_get(state, subscriber, story, id)
    and is_owed_after(state, id, other => has_been_told(state, subscriber, story, other))
}

// Whether it corrects something that's been read, and has a paragraph that hasn't.
pub spec fn is_owed_after(state: State, id: Str, is_seen: fn(Text) -> Bool) -> Bool {
  follows_any(state, id, is_seen) and any position: Int { is_changed(state, id, position, is_seen) }
}

pub spec fn follows_any(state: State, id: Str, is_seen: fn(Text) -> Bool) -> Bool {
  state.corrections.row(id) is some(correction) and any earlier: Text {
    is_seen(earlier) and earlier < id and state.original_row(earlier) == correction.original
  }
}

// Whether the article has a paragraph there that isn't, character for character, one that's been
// read.
pub spec fn is_changed(state: State, id: Str, position: Int, is_seen: fn(Text) -> Bool) -> Bool {
  state.bodies.row(id) is some(body)
    and body.paragraphs.get(position) is some(text)
    and every other: Text {
      if is_seen(other) and state.bodies.row(other) is some(read) { not read.paragraphs.has(text) }
    }
}

pub spec fn shows_its_article(state: State, card: Card) -> Bool {
  state.articles.row(card.article) is some(article)
    and card.title == article.title
    and card.headline == article.headline
    and state.bodies.row(card.article) is some(body)
    and every shown in card.paragraphs { body.paragraphs.get(shown.position) == shown.text }
}

// Each other version that the subscriber can get is listed once, oldest first, and nothing else is.
pub spec fn lists_other_versions(state: State, subscriber: Str, card: Card) -> Bool {
  others = card.other_versions
  every other in others {
    other.article != card.article
      and can_get(state, subscriber, card.story, other.article)
      and state.articles.row(other.article) is some(article)
      and other.title == article.title
      and other.headline == article.headline
  }
    and every id: Text {
      if can_get(state, subscriber, card.story, id) and id != card.article {
        any other in others { other.article == id }
      }
    }
    and every later in 0..others.size {
      every earlier in 0..later { others[earlier].article < others[later].article }
    }
}

pub spec fn fullness_of(state: State, id: Str) -> Int {
  wording = state.wordings.row(id) else return 0
  cards.plain_fullness(wording.paragraphs, state)
}

// The terms that end in `_in_store` are those of novelty_rules.stet, for stored articles. This one
// asks only for a sentence that, as a whole, isn't in or a trim of anything that's been read.
pub spec fn is_unseen_in_store(
  state: State,
  article: Str,
  position: Int,
  is_seen: fn(Text) -> Bool,
) -> Bool {
  state.wordings.row(article) is some(wording)
    and wording.paragraphs.get(position) is some(paragraph)
    and any number in 0..paragraph.sentences.size {
      every id: Text {
        if is_seen(id) and state.wordings.row(id) is some(read) {
          not is_read_among(plain_sentence(wording.paragraphs, position, number), read.paragraphs)
        }
      }
    }
}

pub spec fn must_bring_back_in_store(state: State, article: Str, seen: [Text]) -> Bool {
  opaque
  must_bring_back(version_of(state, article), Reader {
    state,
    seen: seen.map(id => version_of(state, id)),
  })
}

pub spec fn hides_nothing_in_store(state: State, article: Str, shown: [Int], seen: [Text]) -> Bool {
  opaque
  hides_nothing(shown, version_of(state, article), Reader {
    state,
    seen: seen.map(id => version_of(state, id)),
  })
}

pub spec fn version_of(state: State, id: Str) -> Version {
  Version {
    id,
    title: state.articles.row(id)?.title else "",
    paragraphs: state.wordings.row(id)?.paragraphs else [],
    top_lines: top_lines_of(state, id),
    old_sentences: state.corrections.row(id)?.old_sentences else [],
  }
}

pub spec fn top_lines_of(state: State, id: Str) -> Size {
  body = state.bodies.row(id) else return 0
  wording = state.wordings.row(id) else return 0
  top_lines.plain_count(body.paragraphs, wording.paragraphs)
}
