// Builds a State, or a story's versions, for a test without a server.
import ./boilerplate
import ./state { Article, Body, ParagraphText, State }
import ./stories
import ./top_lines
import ./versions { Version }
import ./wording { Paragraph }

// Posts articles in the title "coast", with the ids a, b, c and so on.
pub fn archive(articles: [List<Text>]) -> State {
  var state = State {}
  for paragraphs in articles { post(edit state, paragraphs) }
  state
}

// Returns an archive with no articles, in which these passages are boilerplate.
pub fn listing(passages: [Text]) -> State {
  var state = State {}
  for text in passages {
    _ = boilerplate.save(edit state, ParagraphText(text), :listed, Moment.epoch())
  }

  state
}

pub fn post(edit state: State, paragraphs: List<Text>, title: Str = "coast") {
  article = Article { title, headline: "News", posted_at: Moment.epoch() }
  body = Body { paragraphs: paragraphs.map(text => ParagraphText(text)) }
  stories.add_article(edit state, id_of(state.articles.size()), article, body)
}

pub fn correct(edit state: State, source: Str, paragraphs: List<Text>) {
  body = Body { paragraphs: paragraphs.map(text => ParagraphText(text)) }
  id = id_of(state.articles.size())
  stories.add_correction(edit state, id, source, state.article(source), body)
}

pub fn id_of(number: Size) -> Text {
  "{Char.of(u32(97 + number)) else panic("too many articles")}"
}

// Their ids are 0, 1, 2 and so on.
pub fn as_versions(articles: [List<Text>]) -> List<Version> {
  List.filled_by(articles.size, at => {
    paragraphs = articles[at].map(text => Paragraph(text))
    Version {
      id: "{at}",
      title: "coast",
      top_lines: top_lines.count(articles[at], paragraphs),
      paragraphs,
    }
  })
}

// Returns each article's story, as one letter.
pub fn layout(state: State) -> Text {
  state.placements.all().values().map(row => row.story).join("")
}
