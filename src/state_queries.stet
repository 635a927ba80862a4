// Looks things up in the stored data, and changes nothing.
part of state

pub fn State.article(self, id: Str) -> Article {
  @articles.get(id) else panic("articles are never removed")
}

pub fn State.text_of(self, article: Str) -> List<Text> {
  (@bodies.get(article) else panic("every article has a body")).paragraphs
}

pub fn State.wording_of(self, article: Str) -> List<Paragraph> {
  (@wordings.get(article) else panic("every article has a wording")).paragraphs
}

// A wording has no punctuation, so this needs the article's text too.
pub fn State.count_top_lines(self, article: Str, wording: [Paragraph]) -> Size {
  claim @bodies.row(article) is some(body)
    and result == top_lines.plain_count(body.paragraphs, wording)

  @bodies.read(article, body => top_lines.count(body.paragraphs, wording))
    else panic("every article has a body")
}

pub fn State.load_versions(self, ids: [Text]) -> List<Version> {
  claim result.size == ids.size and every at, version in result {
    version.id == ids[at]
      and @articles.row(ids[at])?.title == version.title
      and @wordings.row(ids[at])?.paragraphs == version.paragraphs
      and version.old_sentences == (@corrections.row(ids[at])?.old_sentences else [])
      and @bodies.row(ids[at]) is some(body)
      and version.top_lines == top_lines.plain_count(body.paragraphs, version.paragraphs)
  }

  ids.map(id => @load_version(id))
}

pub fn State.load_version(self, id: Str) -> Version {
  paragraphs = @wording_of(id)
  old_sentences = @corrections.read(id, correction => correction.old_sentences) else []
  Version {
    id,
    title: @article(id).title,
    top_lines: @count_top_lines(id, paragraphs),
    paragraphs,
    old_sentences,
  }
}

pub fn State.is_withdrawn(self, article: Str) -> Bool { @withdrawals.has(article) }

pub fn State.is_corrected(self, article: Str) -> Bool {
  @corrections.count_by(it => it.source, article) > 0
}

pub fn State.is_correction(self, article: Str) -> Bool { @corrections.has(article) }

// Returns the article that this one corrects, if it's a correction.
pub fn State.source_of(self, article: Str) -> Text? {
  @corrections.read(article, correction => correction.source)
}

// Returns the first article in this one's chain, which is itself unless it's a correction.
pub fn State.original_of(self, article: Str) -> Text {
  claim result == @original_row(article)

  @corrections.read(article, correction => correction.original) else article
}

// Returns the rest of the chain that this article is the first of, oldest first.
pub fn State.corrections_of(self, original: Str) -> List<Text> {
  claim every id: Text {
    result.has(id) == (@corrections.row(id)?.original == original)
  }

  @corrections.all_with_key(it => it.original, original).keys()
}

// A common phrase can be in much of the archive, so only its newest holders are looked at. A real
// match shares many anchors, and is found by the rarer ones.
pub const max_holders = 25

// Returns the wanted articles that have any of these anchors. Others don't count toward the limit.
pub fn State.holders(self, anchors: [Run], is_wanted: fn(Text) -> Bool) -> Set<Text> {
  var found = Set<Text>()
  for anchor in anchors {
    var taken = 0
    for row in @wordings.all_with_key(it => it.anchor, anchor).reversed() {
      if not is_wanted(row.key()) { continue }
      found.add(row.key())
      taken += 1
      if taken == max_holders { break }
    }
  }

  found
}

pub fn State.is_boilerplate(self, run: Run) -> Bool { @passages.count_by(it => it.run, run) > 0 }

pub State is Boilerplate {
  fn has_run(self, run: Run) -> Bool { @is_boilerplate(run) }
}

pub fn State.is_in_a_passage(self, run: Run) -> Bool {
  @is_boilerplate(run) or @passages.count_by(it => it.dismissed_run, run) > 0
}

pub fn State.placement(self, article: Str) -> Placement {
  @placements.get(article) else panic("every article is in a story")
}

pub fn State.story_of(self, article: Str) -> Text { @placement(article).story }

// Returns the articles in this one's lineage, including itself.
pub fn State.relatives_of(self, article: Str) -> List<Text> {
  @placements.all_with_key(it => it.lineage, @placement(article).lineage).keys()
}

// Returns a story's articles, oldest first.
pub fn State.versions_of(self, story: Str) -> List<Text> {
  claim every id in result { @story_row(id) == story }
  claim every id: Text {
    if @story_row(id) == story { result.has(id) }
  }

  claim every later in 0..result.size {
    every earlier in 0..later { result[earlier] < result[later] }
  }

  @placements.all_with_key(it => it.story, story).keys()
}

pub fn State.matches_of(self, article: Str) -> List<((Text, Text), Match)> {
  claim every row in result { @matches.row(row.0) is not none }
  claim every pair: (Text, Text) {
    if @matches.row(pair) is not none and (pair.0 == article or pair.1 == article) {
      any row in result { row.0 == pair }
    }
  }

  @matches.all_with_key(it => it.article, article).to_list()
}

pub fn State.separations_of(self, article: Str) -> List<(Text, Text)> {
  claim every pair in result { @separations.row(pair) is not none }
  claim every pair: (Text, Text) {
    if @separations.row(pair) is not none and (pair.0 == article or pair.1 == article) {
      result.has(pair)
    }
  }

  @separations.all_with_key(it => it.article, article).keys()
}

pub fn State.joins_of(self, article: Str) -> List<((Text, Text), Ruling)> {
  claim every row in result { @joins.row(row.0) is not none }
  claim every pair: (Text, Text) {
    if @joins.row(pair) is not none and (pair.0 == article or pair.1 == article) {
      any row in result { row.0 == pair }
    }
  }

  @joins.all_with_key(it => it.article, article).to_list()
}

pub fn State.titles_taken_by(self, subscriber: Str) -> List<Text> {
  claim every title: Text {
    result.has(title) == (@subscriptions.row((subscriber, title)) is not none)
  }

  claim result.strictly_sorted((a, b) => a < b)

  @subscriptions.all().under(subscriber).keys().map(((_, title)) => title)
}
