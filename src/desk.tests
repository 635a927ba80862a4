import tasks
import ./samples { numbered_line }
import ./state { Article, Body, Placement, Wording }
import ./wording { Paragraph }

// How a story's versions are made from the entries so far.
type Shape = growing | rolling | reprinted | excerpted

fn entries_in(shape: Shape, version: Size, entries: [Paragraph]) -> [Paragraph] {
  match shape {
    :growing => entries[..version + 1]
    :rolling => entries[..version + 1].last_items(50)
    :reprinted => entries
    :excerpted => entries[..(if version % 2 == 0 { version } else { version / 2 }) + 1]
  }
}

// A story can be far larger than the memory that one request may use.
test "describing a story takes less memory than one copy of its words" {
  (shape, entries) =
    (each(Shape.all), List.filled_by(150, at => Paragraph(numbered_line("entry{at}", 38))))
  var state = State {}, words = 0
  for version in 0..entries.size {
    (id, paragraphs) = (version.zero_pad(3), entries_in(shape, version, entries).reversed())
    state.articles.insert(id, Article {
      title: "coast",
      headline: "Live",
      posted_at: Moment.epoch(),
    })

    state.bodies.insert(id, Body { paragraphs: List.filled(paragraphs.size, "An entry.") })
    state.wordings.insert(id, Wording { paragraphs })
    state.placements.insert(id, Placement { story: "000", lineage: "000" })
    words += paragraphs.size * 38
  }

  story = tasks.isolated(limits: tasks.Limits { memory: words * 8 }, () => describe(state, "000"))
  expect story.versions.size == entries.size
}
