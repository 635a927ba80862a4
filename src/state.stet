// The stored data, and the rules that every change to it has to follow.
import server/saved_state { Tx }
import server/store

pub const editor_role = 1
pub const admin_role = 2

pub type TitleId = Text where is_slug(it), "must be 1 to 64 lower-case letters, digits or hyphens"

pub type TitleName = Text where not it.is_blank() and it.size <= 200, "must be 1 to 200 bytes"

fn is_slug(text: Str) -> Bool {
  1 <= text.size <= 64 and text.bytes.all(byte => byte is 'a'..='z' | '0'..='9' | '-')
}

// One of the publisher's magazines.
pub data Title { name: TitleName }

pub type Headline = Text where not it.is_blank() and it.size <= 1000, "must be 1 to 1000 bytes"
pub type ParagraphText = Text where not it.is_blank(), "can't be blank"

// One version of a story, as one title ran it. Its text never changes, so an update is a new one.
pub data Article { title: Text, headline: Headline, posted_at: Moment }

pub data Body { paragraphs: List<ParagraphText> }

// Articles' ids sort in the order that they were posted.
pub type State {
  pub titles: store.Table<Text, Title> = store.Table(),
  pub articles: store.Table<Text, Article> = store.Table(),
  pub bodies: store.Table<Text, Body> = store.Table(),  // by article
}

pub State is store.Tables

pub const database = saved_state.Database<State>.new()

pub fn State.text_of(self, article: Str) -> List<Text> {
  (@bodies.get(article) else panic("every article has a body")).paragraphs
}

pub State is saved_state.Stored {
  keeps_members = true

  // This runs after every change. If a rule is broken, nothing is saved.
  fn rules(before: State, after: State, edit tx: Tx) {
    // A new table won't compile until it's listed here.
    State { titles, articles, bodies } = after

    is_editor = tx.role >= editor_role
    only_editors = titles.all_changes(before.titles, (_, _, _) => is_editor)
      and articles.all_changes(before.articles, (_, _, _) => is_editor)
      and bodies.all_changes(before.bodies, (_, _, _) => is_editor)
    tx.guard_rule("only editors change what's published", only_editors)

    // What a subscriber has seen is worked out from the articles that they've read.
    text_is_fixed = bodies.all_old_rows(before.bodies, _ => false)
    tx.guard_rule("an article's text never changes", text_is_fixed)
  }
}
