// The stored data, and the rules that every change to it has to follow.
part state_queries, state_rules, proofs/state

import server/saved_state { Tx }
import server/store
import ./sentences { Boilerplate }
import ./top_lines
import ./versions { OldSentence, Version }
import ./wording { anchors_of, marks_of_passage, Paragraph, Run }

pub const editor_role = 1
pub const admin_role = 2

pub type TitleId = Text where is_slug(it), "must be 1 to 64 lower-case letters, digits or hyphens"

pub type TitleName = Text where not it.is_blank() and it.size <= 200, "must be 1 to 200 bytes"

fn is_slug(text: Str) -> Bool {
  1 <= text.size <= 64 and text.bytes.all(byte => byte is 'a'..='z' | '0'..='9' | '-')
}

// One of the publisher's magazines.
pub data Title { name: TitleName }

pub type Headline = Text where not it.is_blank() and it.size <= 1000, "must be 1 to 1000 bytes"
pub type ParagraphText = Text where not it.is_blank(), "can't be blank"

// One version of a story, as one title ran it. Its text never changes, so an update is a new one.
pub data Article { title: Text, headline: Headline, posted_at: Moment }

pub data Body { paragraphs: List<ParagraphText> }

// A body's paragraphs, in the same order, in the form that they're compared in.
pub data Wording { paragraphs: List<Paragraph> }
pub data WordingIndexes { anchor: store.Index<Run> }

pub WordingIndexes is store.Indexes<Text, Wording> {
  fn add_keys(edit self, _id: Text, row: Wording) {
    for anchor in Set.of(anchors_of(row.paragraphs)) { @anchor.add(anchor) }
  }
}

// A lineage is all the articles that have ever been grouped together, directly or through others.
// Unlike a story, it never splits. Each takes its id from its oldest article.
pub data Placement { story: Text, lineage: Text }
pub data PlacementIndexes { story: store.Index<Text>, lineage: store.Index<Text> }

pub PlacementIndexes is store.Indexes<Text, Placement> {
  fn add_keys(edit self, _id: Text, placement: Placement) {
    @story.add(placement.story)
    @lineage.add(placement.lineage)
  }
}

// An article and its successive corrections are a chain. `source` is the article that this one
// corrects, and `original` is the first in the chain.
pub data Correction { source: Text, original: Text, old_sentences: List<OldSentence> }
pub data CorrectionIndexes { source: store.Index<Text>, original: store.Index<Text> }

pub CorrectionIndexes is store.Indexes<Text, Correction> {
  fn add_keys(edit self, _id: Text, correction: Correction) {
    @source.add_unique(correction.source)
    @original.add(correction.original)
  }
}

// Two articles whose text matches. Like rulings, these are kept under a pair of ids.
pub data Match { likeness: Int }
pub data MatchIndexes { article: store.Index<Text> }

pub MatchIndexes is store.Indexes<(Text, Text), Match> {
  fn add_keys(edit self, pair: (Text, Text), _match: Match) {
    @article.add(pair.0)
    @article.add(pair.1)
  }
}

// An editor's decision about two articles. `id` sorts in the order that rulings were made.
pub data Ruling { id: Text, editor: Text, made_at: Moment }

// Rulings are kept under the older article's id and then the newer one's, and found by either.
pub type Rulings = store.Table<(Text, Text), Ruling, store.InMemory, RulingIndexes>
pub data RulingIndexes { article: store.Index<Text> }

pub RulingIndexes is store.Indexes<(Text, Text), Ruling> {
  fn add_keys(edit self, pair: (Text, Text), _ruling: Ruling) {
    @article.add(pair.0)
    @article.add(pair.1)
  }
}

// An editor lists a passage, or the server learns it. One that's dismissed isn't boilerplate, and
// is kept so that it isn't learned again.
pub type PassageStatus = listed | learned | dismissed

// The articles that are older than `before` have yet to be regrouped, or all of them if it's none.
pub data Recheck { due: Moment, before: Text? = none }

pub data Passage { text: ParagraphText, status: PassageStatus, recheck: Recheck? }

pub data PassageIndexes {
  run: store.Index<Run>,
  dismissed_run: store.Index<Run>,
  recheck: store.Due,
}

pub PassageIndexes is store.Indexes<Text, Passage> {
  fn add_keys(edit self, _id: Text, passage: Passage) {
    @recheck.add(passage.recheck?.due)
    for run in marks_of_passage(passage.text) {
      if passage.status is :dismissed { @dismissed_run.add(run) } else { @run.add(run) }
    }
  }
}

// Articles' ids sort in the order that they were posted.
pub type State {
  pub titles: store.Table<Text, Title> = store.Table(),
  pub articles: store.Table<Text, Article> = store.Table(),

  // These have a row for each article.
  pub bodies: store.Table<Text, Body> = store.Table(),
  pub wordings: store.Table<Text, Wording, store.InMemory, WordingIndexes> = store.Table(),
  pub placements: store.Table<Text, Placement, store.InMemory, PlacementIndexes> = store.Table(),

  // When each article that has been taken down was withdrawn.
  pub withdrawals: store.Table<Text, Moment> = store.Table(),

  // These are kept under the id of the article that is the correction.
  pub corrections: store.Table<Text, Correction, store.InMemory, CorrectionIndexes> = store.Table(),

  pub matches: store.Table<(Text, Text), Match, store.InMemory, MatchIndexes> = store.Table(),
  pub separations: Rulings = store.Table(),
  pub joins: Rulings = store.Table(),
  pub passages: store.Table<Text, Passage, store.InMemory, PassageIndexes> = store.Table(),

  // When each subscriber began to take each title, and first read each article.
  pub subscriptions: store.Table<(Text, Text), Moment> = store.Table(),
  pub reads: store.Table<(Text, Text), Moment> = store.Table(),

  // When each subscriber muted each article.
  pub mutes: store.Table<(Text, Text), Moment> = store.Table(),
}

pub State is store.Tables

pub const database = saved_state.Database<State>.new()

pub fn State.withdraw(edit self, article: Str, now: Moment) {
  if not @is_withdrawn(article) { @withdrawals.insert(article, now) }
}

// This and `unmute` change nothing but that one mute, so one that's removed leaves no trace.
pub fn State.mute(edit self, subscriber: Str, article: Str, now: Moment) {
  claim @mutes.row((subscriber, article)) is not none
  claim @differs_only_in_mute(old self, (subscriber, article))

  if not @mutes.has((subscriber, article)) { @mutes.insert((subscriber, article), now) }
}

pub fn State.unmute(edit self, subscriber: Str, article: Str) {
  claim @mutes.row((subscriber, article)) is none
  claim @differs_only_in_mute(old self, (subscriber, article))

  @mutes.remove((subscriber, article))
}

// The library calls this as the member who has left. An editor's articles and rulings stay.
pub fn State.remove_member(edit self, edit tx: Tx, _member_id: Str) {
  _ = @subscriptions.remove_range(:under(tx.user_id))
  _ = @reads.remove_range(:under(tx.user_id))
  _ = @mutes.remove_range(:under(tx.user_id))
}

pub State is saved_state.Stored {
  keeps_members = true

  // This runs after every change. If a rule is broken, nothing is saved. `guard_rule` and
  // `keeps_rule` both see to that, and differ only in how a rule is proved.
  fn rules(before: State, after: State, edit tx: Tx) {
    // These are proved for every route and job, whatever the data was before.
    kept_roles =
      tx.keeps_rule("only editors change what's published", is_allowed_for(tx.role, before, after))
    proved require kept_roles

    kept_text = tx.keeps_rule("an article's text never changes", text_is_fixed(before, after))
    proved require kept_text

    kept_withdrawals = tx.keeps_rule("a withdrawal is final", withdrawals_are_final(before, after))
    proved require kept_withdrawals

    kept_corrections = tx.keeps_rule(
      "a correction is final, and withdraws its source",
      corrections_replace_sources(before, after),
    )
    proved require kept_corrections

    kept_passages = tx.keeps_rule(
      "a passage that an editor has ruled on isn't learned",
      nothing_is_relearned(before, after),
    )
    proved require kept_passages

    kept_separations = tx.keeps_rule("a separation is final", separations_are_final(before, after))
    proved require kept_separations

    kept_own_rows = tx.keeps_rule(
      "subscribers change only their own rows",
      changes_only_rows_of(tx.user_id, before, after),
    )
    proved require kept_own_rows

    // These can only be proved of data that followed them already, which `keeps_rule` can't assume.
    // So the proof also shows that the data still does afterward.
    stay_apart = separated_stay_apart(before, after)
    stay_together = chains_stay_together(before, after)
    tx.guard_rule("separated articles are in different stories", stay_apart)
    tx.guard_rule("a chain is in one story", stay_together)
    if not tx.skips_proof {
      proved require if before.keeps_separations() { after.keeps_separations() }
      proved require if before.keeps_separations() { stay_apart }
      proved require if before.keeps_chains() { after.keeps_chains() }
      proved require if before.keeps_chains() { stay_together }
    }
  }
}

fn is_allowed_for(role: Int, before: State, after: State) -> Bool {
  // A new table won't compile until it's listed here. The last three are subscribers' own.
  State {
    titles,
    articles,
    bodies,
    wordings,
    placements,
    withdrawals,
    corrections,
    matches,
    separations,
    joins,
    passages,
    subscriptions: _,
    reads: _,
    mutes: _,
  } = after

  // The job that carries on a recheck has no role. It may regroup, and note how far it has got.
  is_editor = role >= editor_role
  is_rechecking = not passages.all_old_rows(before.passages, passage => passage.recheck is none)
  titles.all_changes(before.titles, (_, _, _) => is_editor)
    and articles.all_changes(before.articles, (_, _, _) => is_editor)
    and bodies.all_changes(before.bodies, (_, _, _) => is_editor)
    and wordings.all_changes(before.wordings, (_, _, _) => is_editor)
    and placements.all_changes(before.placements, (_, _, _) => is_editor or is_rechecking)
    and withdrawals.all_changes(before.withdrawals, (_, _, _) => is_editor)
    and corrections.all_changes(before.corrections, (_, _, _) => is_editor)
    and matches.all_changes(before.matches, (_, _, _) => is_editor or is_rechecking)
    and passages.all_changes(before.passages, (_, was, now) => {
      is_editor or (was?.text == now?.text and was?.status == now?.status)
    })
    and separations.all_changes(before.separations, (_, _, _) => is_editor)
    and joins.all_changes(before.joins, (_, _, _) => is_editor)
}

// What a subscriber has seen is worked out from the articles that they've read.
fn text_is_fixed(before: State, after: State) -> Bool {
  after.bodies.all_old_rows(before.bodies, _ => false)
    and after.wordings.all_old_rows(before.wordings, _ => false)
}

fn withdrawals_are_final(before: State, after: State) -> Bool {
  after.withdrawals.all_old_rows(before.withdrawals, _ => false)
}

fn corrections_replace_sources(before: State, after: State) -> Bool {
  after.corrections.all_changes(before.corrections, (_, was, now) => {
    was is none and now is some(correction) and after.withdrawals.has(correction.source)
  })
}

// A passage that was removed could be learned afresh, so this refuses that too.
fn nothing_is_relearned(before: State, after: State) -> Bool {
  after.passages.all_changes(before.passages, (_, was, now) => {
    was is none or was?.status == now?.status or now?.status is some(:listed | :dismissed)
  })
}

fn separations_are_final(before: State, after: State) -> Bool {
  after.separations.all_old_rows(before.separations, _ => false)
}

fn changes_only_rows_of(member: Str, before: State, after: State) -> Bool {
  after.subscriptions.all_changes(before.subscriptions, ((id, _), _, _) => id == member)
    and after.reads.all_changes(before.reads, ((id, _), _, _) => id == member)
    and after.mutes.all_changes(before.mutes, ((id, _), _, _) => id == member)
}

fn separated_stay_apart(before: State, after: State) -> Bool {
  after.separations.all_changes(before.separations, (pair, _, _) => after.are_apart(pair))
    and after.placements.all_changes(before.placements, (id, _, _) => {
      after.separations_of(id).all(pair => after.are_apart(pair))
    })
}

fn State.are_apart(self, pair: (Text, Text)) -> Bool { @story_of(pair.0) != @story_of(pair.1) }

fn chains_stay_together(before: State, after: State) -> Bool {
  after.corrections.all_changes(before.corrections, (id, _, _) => after.is_united(id))
    and after.placements.all_changes(before.placements, (id, _, _) => after.is_united(id))
}

// Whether this article is in one story with its original, or with all of its corrections.
fn State.is_united(self, article: Str) -> Bool {
  story = @story_of(article)
  @story_of(@original_of(article)) == story
    and @corrections_of(article).all(id => @story_of(id) == story)
}
