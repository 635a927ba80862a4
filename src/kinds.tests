import ./samples { harbor, harbor_news, notice }
import ./wording { Paragraph }

fn labels(articles: [List<Text>]) -> List<Text> {
  versions = List.filled_by(articles.size, at => {
    Version { id: "{at}", paragraphs: articles[at].map(text => Paragraph(text)) }
  })

  known = Paragraph(notice).runs()
  origins(versions, run => known.has(run))
    .map(origin => "{origin.kind.name} of {origin.source else "none"}")
}

test "each version is compared with the earlier one that it's most like" {
  update = harbor + [harbor_news]
  expect labels([harbor, harbor[..4].list(), [harbor[4]], update, update + [notice]])
    == ["original of none", "reprint of 0", "excerpt of 0", "update of 0", "reprint of 3"]
}

test "a correction is an update, though it's no longer" {
  expect labels([harbor, harbor.map(text => text.replace("four", "five"))])[1] == "update of 0"
}
