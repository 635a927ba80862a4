import ./archives { as_versions, listing }
import ./samples { chess, copyright, harbor, harbor_news, numbered_line }
import ./wording { Paragraph }

fn choice_after(seen: [Version], available: [Version], listed: [Text] = []) -> Choice? {
  choose(available, Reader { state: listing(listed), seen })
}

// Returns the choice for someone who can get all of these versions, and has read those at `read`.
fn choice(articles: [List<Text>], read: [Size]) -> Choice? {
  versions = as_versions(articles)
  choice_after(read.map(at => versions[at]), versions, [copyright])
}

test "an unread story shows the whole of its fullest version" {
  expect choice([[harbor[0]], harbor, harbor[..2].list()], [])
    == Choice { version: 1, positions: [0, 1, 2, 3, 4] }
  expect choice([], []) is none
}

test "boilerplate doesn't make a version fuller, and the later of two equals wins" {
  expect choice([[harbor[0], harbor[3]], [harbor[0], copyright]], [])?.version == 0
  expect choice([harbor, harbor], [])?.version == 1
}

test "a story that's been read comes back only with what's new" {
  expect choice([harbor, harbor[..3].list()], [0]) is none
  expect choice([harbor, harbor[..3].list()], [1]) == Choice { version: 0, positions: [3, 4] }
}

test "a shorter version is used if the fullest has nothing new" {
  versions: List<List<Text>> = [harbor, [harbor[0], harbor_news], [harbor[1], harbor_news, chess]]
  expect choice(versions, [0]) == Choice { version: 2, positions: [1, 2] }
  expect choice(versions, [0, 2]) is none
}

test "an older version's top lines don't bring a story back either" {
  expect choice([["Weather", "By Ann", "Pictures by Bo"] + harbor, harbor], [1]) is none
}

test "a fourth line is news, and then the top lines above it are shown" {
  expect choice([harbor, ["Weather", "By Ann", "Pictures by Bo", "Two sank"] + harbor], [0])
    == Choice { version: 1, positions: [0, 1, 2, 3] }
}

// A live blog, which is posted again with each entry.
fn live_blog() -> List<Version> {
  entries = List.filled_by(300, at => Paragraph(numbered_line("entry{at}", 15)))
  List.filled_by(300, at => Version {
    id: at.zero_pad(3),
    title: "coast",
    paragraphs: entries[..at + 1].reversed(),
    top_lines: 0,
  })
}

// This fails by running out of time.
test "a live blog's card is quick for someone who stopped reading it halfway" {
  versions = live_blog()
  chosen = choice_after(versions[..150], versions)
  expect chosen == Choice { version: 299, positions: List.filled_by(150, at => Size(at)) }
}

type Habit = reads_all | skips_every_other | stops_early | starts_late

// So does this. In a blog that's revised, each entry is reworded in the version after its first.
test "it's quick however the blog is kept and read" {
  (habit, is_revised) = (each(Habit.all), each(false, true))
  var versions = live_blog()
  if is_revised {
    for edit version in versions[..299] { version.paragraphs[0].sentences[0][7] = 0 }
  }

  seen = versions.filter(version => match habit {
    :reads_all => true
    :skips_every_other => version.id[2] % 2 == 1
    :stops_early => version.id < "100"
    :starts_late => version.id >= "100"
  })

  expected: Int? = if habit is :stops_early {
    if is_revised { 201 } else { 200 }
  } else {
    none
  }

  expect choice_after(seen, versions)?.positions.size == expected
}

// So does this. No version has any news, so every one of them has to be searched.
test "it's quick when each reprint of a long story has its own byline and paragraph breaks" {
  sentences = List.filled_by(1000, at => Paragraph(numbered_line("entry{at}", 15)).words())
  versions = List.filled_by(30, at => Version {
    id: at.zero_pad(2),
    title: "coast",
    paragraphs: [Paragraph("By reporter {at}")]
      + sentences.chunks(at + 1).map(chunk => Paragraph { sentences: chunk.list() }),
    top_lines: 1,
  })

  expect choice_after(versions[..1], versions) is none
}

const rights = "All rights reserved."
const credit = "Published by J. Smith and Sons of London Limited."
const ends: List<Text> = ["at 9 p.m.", "in the U.S.", "for Plan B.", "at noon."]

type Pick = Int where 0 <= it < 4
data Line { end: Pick, is_kept: Bool, follower: Pick }

// The first version has a paragraph for each sentence, and the second has just one.
test "whole sentences and boilerplate are judged alike, however the one before them ends" (
  lines: [Line; 5],
  has_news: Bool,
) {
  listed: List<Text> = [copyright, rights, credit]
  read = List.filled_by(5, at => "Item number{at} was settled {ends[lines[at].end]}")
  var own = List<Text>(), padded = List<Text>()
  for at, line in lines {
    text = if has_news and at == 2 { read[at].replace("settled", "dropped") } else { read[at] }
    if not line.is_kept and at != 2 { continue }
    own.push(text)
    padded.push("{text} {["", copyright, rights, credit][line.follower]}")
  }

  versions = as_versions([read, [padded.join(" ")]])
  expect (choice_after(versions[..1], versions, listed) is not none) == has_news
  expect fullness(versions[1], listing(listed)) == Paragraph(own.join(" ")).words().size
}

// This fails by running out of time.
test "it's quick when thousands of lines that end in a single letter are run together" {
  lines = List.filled_by(9000, at => "At {at % 12} a.m.")
  listed = lines.first_items(each(0, 12))
  versions = as_versions([[chess] + lines, [chess, lines.reversed().join(" ")]])
  expect choice_after(versions[..1], versions, listed) is none
}
