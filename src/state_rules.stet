// The terms that claims about the stored data use.
part of state

pub spec fn State.story_row(self, article: Str) -> Text? { @placements.row(article)?.story }

pub spec fn State.original_row(self, article: Str) -> Text {
  @corrections.row(article)?.original else article
}

pub spec fn State.keeps_apart(self, a: Str, b: Str) -> Bool {
  @placements.row(a) is some(first)
    and @placements.row(b) is some(second)
    and first.story != second.story
}

pub spec fn State.keeps_separations(self) -> Bool {
  every pair: (Text, Text) {
    if @separations.row(pair) is not none { @keeps_apart(pair.0, pair.1) }
  }
}

pub spec fn State.is_with_original(self, article: Str) -> Bool {
  @story_row(article) == @story_row(@original_row(article))
}

// Whether each correction has the same original as the article that it corrects.
pub spec fn State.has_whole_chains(self) -> Bool {
  every id: Text {
    if @corrections.row(id) is some(correction) {
      @articles.row(correction.source) is not none
        and @original_row(correction.source) == correction.original
    }
  }
}

pub spec fn State.keeps_chains(self) -> Bool {
  @has_whole_chains() and every id: Text { @is_with_original(id) }
}

pub spec fn State.differs_only_in_mute(self, before: State, key: (Text, Text)) -> Bool {
  identical(self, State { ..before, mutes: @mutes }) and every other: (Text, Text) {
    if other != key { @mutes.row(other) == before.mutes.row(other) }
  }
}
