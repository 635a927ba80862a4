import ./archives { as_versions, listing }
import ./matching { likeness }
import ./samples { copyright, harbor, harbor_news }

fn labels(articles: [List<Text>]) -> List<Text> {
  versions = as_versions(articles)
  origins(listing([copyright]), articles.map(_ => none), at => versions[at])
    .map(origin => "{origin.kind.name} of {origin.source else "none"}")
}

test "each version is compared with the earlier one that it's most like" {
  update = harbor + [harbor_news]
  expect labels([harbor, harbor[..4].list(), [harbor[4]], update, update + [copyright]])
    == ["original of none", "reprint of 0", "excerpt of 0", "update of 0", "reprint of 3"]
}

test "a changed word makes an update, though the version is the same length" {
  expect labels([harbor, harbor.map(text => text.replace("four", "five"))])[1] == "update of 0"
}

test "a new top line makes neither a reprint nor an excerpt an update" {
  expect labels([harbor, ["By Ann"] + harbor])[1] == "reprint of 0"
  expect labels([harbor, ["By Ann", harbor[0]]])[1] == "excerpt of 0"
}

// Each version keeps any of the story's paragraphs, so they come and go, and there are many ties.
test "each source is the one that comparing every pair finds" (kept: [[Bool; 5]; 9]) {
  versions = as_versions(kept.list().map(choices => {
    List.filled_by(5, at => if choices[at] { harbor[at] } else { "* * *" })
  }))

  prints = versions.map(version => Fingerprint(version.paragraphs, _ => false))
  for at, origin in origins(listing([]), versions.map(_ => none), each => versions[each]) {
    closest = prints[..at].find_max_by(earlier => likeness(earlier, prints[at]))
    expect origin.source == closest.map(each => versions[each].id)
  }
}
