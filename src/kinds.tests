import ./archives { as_versions }
import ./samples { harbor, harbor_news, notice }
import ./wording { Paragraph }

fn labels(articles: [List<Text>]) -> List<Text> {
  known = Paragraph(notice).runs()
  origins(as_versions(articles), articles.map(_ => none), run => known.has(run))
    .map(origin => "{origin.kind.name} of {origin.source else "none"}")
}

test "each version is compared with the earlier one that it's most like" {
  update = harbor + [harbor_news]
  expect labels([harbor, harbor[..4].list(), [harbor[4]], update, update + [notice]])
    == ["original of none", "reprint of 0", "excerpt of 0", "update of 0", "reprint of 3"]
}

test "a correction is an update, though it's no longer" {
  expect labels([harbor, harbor.map(text => text.replace("four", "five"))])[1] == "update of 0"
}

test "a new top line makes neither a reprint nor an excerpt an update" {
  expect labels([harbor, ["By Ann"] + harbor])[1] == "reprint of 0"
  expect labels([harbor, ["By Ann", harbor[0]]])[1] == "excerpt of 0"
}
