// The stored data, and the rules that every change to it has to follow.
import server/saved_state { Tx }
import server/store

pub const editor_role = 1
pub const admin_role = 2

pub type TitleId = Text where is_slug(it), "must be 1 to 64 lower-case letters, digits or hyphens"

pub type TitleName = Text where not it.is_blank() and it.size <= 200, "must be 1 to 200 bytes"

fn is_slug(text: Str) -> Bool {
  1 <= text.size <= 64 and text.bytes.all(byte => byte is 'a'..='z' | '0'..='9' | '-')
}

// One of the publisher's magazines.
pub data Title { name: TitleName }

pub type State { pub titles: store.Table<Text, Title> = store.Table() }

pub State is store.Tables

pub const database = saved_state.Database<State>.new()

pub State is saved_state.Stored {
  keeps_members = true

  // This runs after every change. If a rule is broken, nothing is saved.
  fn rules(before: State, after: State, edit tx: Tx) {
    // A new table won't compile until it's listed here.
    State { titles } = after

    is_editor = tx.role >= editor_role
    only_editors = titles.all_changes(before.titles, (_, _, _) => is_editor)
    tx.guard_rule("only editors change what's published", only_editors)
  }
}
