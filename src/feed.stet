// A subscriber's feed, and the route by which they say what they've read.
part proofs/feed

import json { Json }
import server/http { Request, Response, SignedIn }
import server/verbs { Verbs }
import ./access { is_available }
import ./cards { Choice }
import ./chains
import ./feed_rules {
  can_get, fullness_of, has_been_told, has_muted, has_read, has_seen, hides_nothing_in_store,
  is_changed, is_newest_first, is_on_page, is_owed, is_owed_after, is_place_of, is_unseen_in_store,
  lists_other_versions, must_bring_back_in_store, shows_its_article, top_lines_of, version_of,
}
import ./history { History }
import ./paging
import ./privacy { differ_only_for_others, differ_only_for_others_or_in_mutes }
import ./readers { Reader }
import ./sentences { plain_sentence }
import ./state { database, State }
import ./trim_rules { have_same_words, is_read_among, same_words_are_read }

// Someone who has read or muted nearly everything would otherwise search the whole archive to fill
// a page.
const max_stories_per_page = 1000

pub fn add_routes(edit router: http.Router<Text>) {
  router.read("GET /feed", show)
  router.write("PUT /reads/:id", mark_read)
}

pub type Status = unread | new_paragraphs | corrected

// `position` counts from 0 in the whole article.
pub data ShownParagraph is Json { position: Int, text: Text }
pub data OtherVersion is Json { article: Text, title: Text, headline: Text }

pub data Card is Json {
  story: Text,
  status: Status,
  article: Text,
  title: Text,
  headline: Text,
  posted_at: Moment,
  paragraphs: List<ShownParagraph>,
  other_versions: List<OtherVersion>,
}

pub data Feed { cards: List<Card>, next: Text? }
Feed is Json { writes_null = true }

fn show(caller: SignedIn<Text>, request: Request, wanted: paging.Wanted) -> Feed {
  database.read(request, state => page(state, caller.id, wanted, max_stories_per_page))
}

// A story takes the place of its newest available version, so it has just one. The cursor is the
// id of the last such version that was looked at.
pub fn page(state: State, subscriber: Str, wanted: paging.Wanted, max_stories: Int) -> Feed {
  proved require max_stories >= 1

  // A page has the card of each story whose place is on it, and no others.
  claim every id: Text {
    if is_on_page(id, wanted.from, result.next)
        and state.story_row(id) is some(story)
        and is_place_of(state, subscriber, story, id)
        and card_for(state, subscriber, story) returns some(card) {
      result.cards.has(card)
    }
  }

  claim every card in result.cards {
    card_for(state, subscriber, card.story) == card and any id: Text {
      is_place_of(state, subscriber, card.story, id) and is_on_page(id, wanted.from, result.next)
    }
  }

  claim result.cards.all_distinct(card => card.story)
  claim is_newest_first(state, subscriber, result.cards)
  claim if result.next is some(next) { is_on_page(next, wanted.from, result.next) }

  var feed = Feed { cards: [], next: none }, stories = 0, last = ""
  cursor: Text? = if wanted.from.is_empty() { none } else { wanted.from }
  for row in state.articles.all().before(cursor).reversed() {
    invariant feed.next is none and stories >= feed.cards.size
    invariant every id: Text {
      if _rest.rows_left().has(id) { is_on_page(id, wanted.from, none) }
    }

    invariant if stories != 0 {
      is_on_page(last, wanted.from, none) and every id: Text {
        if _rest.rows_left().has(id) { id < last }
      }
    }

    invariant every id: Text {
      if is_on_page(id, wanted.from, none)
          and not _rest.rows_left().has(id)
          and state.story_row(id) is some(story)
          and is_place_of(state, subscriber, story, id) {
        stories > 0
          and last <= id
          and if card_for(state, subscriber, story) returns some(card) { feed.cards.has(card) }
      }
    }

    invariant every card in feed.cards {
      card_for(state, subscriber, card.story) == card and any id: Text {
        is_place_of(state, subscriber, card.story, id) and is_on_page(id, wanted.from, last)
      }
    }

    invariant feed.cards.all_distinct(card => card.story)
    invariant is_newest_first(state, subscriber, feed.cards)

    if not is_available(state, subscriber, row.key(), row.value()) { continue }
    story = state.story_of(row.key())
    if available_versions(state, subscriber, story).last() != row.key() { continue }
    prove is_place_of(state, subscriber, story, row.key())

    if feed.cards.size == wanted.limit or stories == max_stories {
      feed.next = last
      break
    }

    if card_for(state, subscriber, story) is some(card) { feed.cards.push(card) }
    stories += 1
    last = row.key()
  }

  feed
}

// Each later page starts at or below the first one's `next`, so none repeats any of its stories.
pub proof fn no_story_is_on_two_pages(
  state: State,
  subscriber: Str,
  first: paging.Wanted,
  later: paging.Wanted,
) {
  claim if page(state, subscriber, first, max_stories_per_page) returns upper {
    if page(state, subscriber, later, max_stories_per_page) returns lower {
      if upper.next is some(next) and not later.from.is_empty() and later.from <= next {
        every a in upper.cards {
          every b in lower.cards { a.story != b.story }
        }
      }
    }
  }
}

fn available_versions(state: State, subscriber: Str, story: Str) -> List<Text> {
  claim every id in result { can_get(state, subscriber, story, id) }
  claim every id: Text {
    if can_get(state, subscriber, story, id) { result.has(id) }
  }

  claim every later in 0..result.size {
    every earlier in 0..later { result[earlier] < result[later] }
  }

  versions = state.versions_of(story)
  prove every id in versions { state.story_row(id) == story }
  found = versions.filter(id => is_available(state, subscriber, id, state.article(id)))
  prove found == versions.filter(id => can_get(state, subscriber, story, id))
  proof filter_keeps_order(versions, id => can_get(state, subscriber, story, id))
  found
}

// Returns nothing if the story is unread. Otherwise it includes articles that were read and then
// regrouped, so that an editor's ruling can't make their paragraphs new again.
fn seen_versions(state: State, subscriber: Str, story: Str) -> List<Text> {
  claim result.is_empty() != has_read(state, subscriber, story)
  claim every id: Text {
    result.has(id) == (not result.is_empty() and has_seen(state, subscriber, story, id))
  }

  claim result.strictly_sorted((a, b) => a < b)

  relatives = state.relatives_of(story)
  seen = relatives.filter(id => state.reads.has((subscriber, id)))
  prove seen == relatives.filter(id => state.reads.row((subscriber, id)) is not none)
  proof filter_keeps_order(relatives, id => state.reads.row((subscriber, id)) is not none)
  if seen.any(id => state.story_of(id) == story) { seen } else { [] }
}

// The same notice may have retracted another story that was once grouped with this one.
fn without_other_corrections(state: State, story: Str, seen: [Text]) -> List<Text> {
  claim every id: Text {
    result.has(id)
      == (seen.has(id)
        and if state.corrections.row(id) is not none { state.story_row(id) == story })
  }

  seen.filter(id => not state.is_correction(id) or state.story_of(id) == story)
}

fn is_muted(state: State, subscriber: Str, story: Str) -> Bool {
  claim result == has_muted(state, subscriber, story)

  state.versions_of(story).any(id => state.mutes.has((subscriber, id)))
}

fn card_for(state: State, subscriber: Str, story: Str) -> Card? {
  claim if result is some(card) {
    state.subscriptions.row((subscriber, card.title)) is not none
  }

  // No part of a card is from a withdrawn article.
  claim if result is some(card) {
    state.withdrawals.row(card.article) is none
      and every other in card.other_versions { state.withdrawals.row(other.article) is none }
  }

  claim if result is some(card) {
    card.story == story
      and can_get(state, subscriber, story, card.article)
      and (card.status is :unread) != has_read(state, subscriber, story)
      and shows_its_article(state, card)
  }

  claim if result is some(card) { lists_other_versions(state, subscriber, card) }

  // While any correction is owed, the card is from the newest, with exactly its changed paragraphs.
  claim every id: Text {
    if state.keeps_chains() and is_owed(state, subscriber, story, id) {
      result is some(card) and card.status is :corrected and id <= card.article
    }
  }

  claim if result is some(card) and card.status is :corrected {
    is_owed(state, subscriber, story, card.article) and every position: Int {
      card.paragraphs.any(shown => shown.position == position) == is_changed(
        state,
        card.article,
        position,
        id => has_been_told(state, subscriber, story, id),
      )
    }
  }

  // A muted story has no other card.
  claim if has_muted(state, subscriber, story) and result is some(card) {
    card.status is :corrected
  }

  // An unread story that isn't muted gets a card, from the fullest version that the subscriber can
  // get.
  claim every id: Text {
    if can_get(state, subscriber, story, id)
        and not has_read(state, subscriber, story)
        and not has_muted(state, subscriber, story) {
      result is some(card)
        and fullness_of(state, id) <= fullness_of(state, card.article)
        and card.paragraphs.map(shown => shown.position)
          == range_list(0, version_of(state, card.article).paragraphs.size)
    }
  }

  // Otherwise, one that's been read shows something, and nothing that the subscriber has seen.
  claim if result is some(card) and card.status is :new_paragraphs {
    not card.paragraphs.is_empty() and every shown in card.paragraphs {
      is_unseen_in_store(
        state,
        card.article,
        shown.position,
        id => has_seen(state, subscriber, story, id),
      )
    }
  }

  // Top lines alone never bring it back, unless they're owed.
  claim if result is some(card) and card.status is :new_paragraphs {
    any shown in card.paragraphs { shown.position >= top_lines_of(state, card.article) }
  }

  // Unless it's muted, it does come back for a later version with a sentence below its top lines
  // that the subscriber hasn't read word for word, and that isn't a trim of one that they have.
  claim if seen_versions(state, subscriber, story) returns read {
    every id: Text {
      if can_get(state, subscriber, story, id) and must_bring_back_in_store(state, id, read) {
        result is not none or has_muted(state, subscriber, story)
      }
    }
  }

  // A card from such a version has every paragraph with such a sentence, top lines included.
  claim if seen_versions(state, subscriber, story) returns read {
    if not read.is_empty() and result is some(card) and card.status is not :corrected {
      hides_nothing_in_store(
        state,
        card.article,
        card.paragraphs.map(shown => shown.position),
        read,
      )
    }
  }

  available = available_versions(state, subscriber, story)
  seen = seen_versions(state, subscriber, story)
  told = without_other_corrections(state, story, seen)

  prove every id: Text {
    told.has(id)
      == (has_read(state, subscriber, story) and has_been_told(state, subscriber, story, id))
  }

  prove every id: Text {
    if state.keeps_chains() and is_owed(state, subscriber, story, id) {
      has_read(state, subscriber, story) and is_owed_after(state, id, other => told.has(other))
    }
  }

  // A correction that's owed comes before a mute, since the subscriber has read the mistake.
  if chains.choose_owed(state, available, told) is some(owed) {
    return make_card(state, story, :corrected, available, owed)
  }

  if is_muted(state, subscriber, story) { return none }
  fullest = try choose_fullest(state, story, available, seen)
  status: Status = if seen.is_empty() { :unread } else { :new_paragraphs }
  make_card(state, story, status, available, fullest)
}

// Loads the story, and chooses its fullest version that has something to show.
fn choose_fullest(state: State, story: Str, available: [Text], seen: [Text]) -> Choice? {
  claim if result is some(choice) { choice.version < available.size }
  claim if seen.is_empty() and not available.is_empty() {
    result is some(choice)
      and state.wordings.row(available[choice.version]) is some(wording)
      and choice.positions == range_list(0, wording.paragraphs.size)
      and every id in available {
        fullness_of(state, id) <= fullness_of(state, available[choice.version])
      }
  }

  claim if not seen.is_empty() and result is some(choice) {
    not choice.positions.is_empty() and every position in choice.positions {
      is_unseen_in_store(state, available[choice.version], position, id => seen.has(id))
    }
  }

  claim if not seen.is_empty() and result is some(choice) {
    any position in choice.positions { position >= top_lines_of(state, available[choice.version]) }
  }

  claim every id in available {
    if must_bring_back_in_store(state, id, seen) { result is not none }
  }

  claim if not seen.is_empty() and result is some(choice) {
    hides_nothing_in_store(state, available[choice.version], choice.positions, seen)
  }

  (offered, read) = (state.load_versions(available), state.load_versions(seen))
  prove read == seen.map(id => version_of(state, id))

  // Only a version that's later than a sentence can reword it, so nothing later is asked about.
  reader = Reader { state, seen: read, history: History(state, story, seen.last() else "") }
  cards.choose(offered, reader)
}

fn make_card(state: State, story: Str, status: Status, available: [Text], choice: Choice) -> Card {
  id = available[choice.version]
  (article, text) = (state.article(id), state.text_of(id))
  Card {
    story,
    status,
    article: id,
    title: article.title,
    headline: article.headline,
    posted_at: article.posted_at,
    paragraphs: choice.positions.map(position => ShownParagraph { position, text: text[position] }),
    other_versions: available.filter(other => other != id).map(other => describe(state, other)),
  }
}

fn describe(state: State, id: Str) -> OtherVersion {
  article = state.article(id)
  OtherVersion { article: id, title: article.title, headline: article.headline }
}

// This names an article and not a story, so an update that arrived after the card isn't marked too.
fn mark_read(caller: SignedIn<Text>, request: Request, id: Str) -> Response {
  database.write(request, caller, (state, tx) => {
    _ = access.article(state, caller, id)
    if not state.reads.has((tx.user_id, id)) { state.reads.insert((tx.user_id, id), tx.now) }
    http.empty(204)
  })
}
