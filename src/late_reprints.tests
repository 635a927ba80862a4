// In these tests, one title reprints a story's first version after another has changed it.
import json
import server/scenarios
import ./samples { closing, mistake, repairs, truth, wall }
import ./scenes { cards_of, correct, list_boilerplate, mark_read, post, with_readers, withdraw }

with scenarios

const two = "Two people were badly hurt when the wall fell on the quay."
const nine = "Nine people were killed when the wall fell on the quay."

test "a late reprint of the first version doesn't bury an update or a correction" {
  is_correction = each(false, true)
  with_readers((editor, ann, _) => {
    first = post(editor, "coast", wall + [two])
    update = if is_correction {
      correct(editor, first, wall + [nine])
    } else {
      post(editor, "coast", wall + [nine])
    }

    hill = post(editor, "hill", wall + [two])
    expect cards_of(ann) == [("unread", hill, [0, 1, 2])]
    mark_read(ann, hill)
    expect cards_of(ann) == [("new_paragraphs", update, [2])]
    mark_read(ann, update)
    expect cards_of(ann).is_empty()
  })
}

test "nor does a late reprint that trims a withdrawn version" {
  with_readers((editor, ann, _) => {
    correction = correct(editor, post(editor, "coast", wall + [two]), wall + [nine])
    mark_read(ann, post(editor, "hill", wall + [two.replace("badly ", "")]))
    expect cards_of(ann) == [("new_paragraphs", correction, [2])]
  })
}

test "another title's new wording isn't a late reprint" {
  with_readers((editor, ann, _) => {
    _ = post(editor, "coast", wall + [two])
    mark_read(ann, post(editor, "hill", wall + [nine]))
    expect cards_of(ann).is_empty()
  })
}

test "a title's return to its own first wording isn't a late reprint" {
  with_readers((editor, ann, _) => {
    for text in [two, nine] { _ = post(editor, "coast", wall + [text]) }
    mark_read(ann, post(editor, "coast", wall + [two]))
    expect cards_of(ann).is_empty()
  })
}

test "a late reprint buries nothing by a new break, a cut after \"p.m.\" or a top line" {
  (first, late, changed, top_line) = each(
    ("It is not safe, so {two}", "It is not safe. So {two}", "So {nine}", "Storm"),
    (
      "{closing} Nobody was on it. {repairs}",
      "{closing} {repairs}",
      "{closing} Repairs will begin in June.",
      "Storm",
    ),
    (two, two, nine, "Panic when the wall fell on the people on the quay"),
  )

  with_readers((editor, ann, _) => {
    withdraw(editor, post(editor, "coast", wall + [first]))
    update = post(editor, "coast", wall + [changed])
    mark_read(ann, post(editor, "hill", [top_line] + wall + [late]))
    expect cards_of(ann) == [("new_paragraphs", update, [2])]
  })
}

test "nor by boilerplate that's like the update" {
  appeal = "Anyone who saw what happened should call the newsdesk today."
  with_readers((editor, ann, _) => {
    _ = list_boilerplate(editor, appeal)
    _ = post(editor, "coast", wall)
    update = post(editor, "coast", wall + [appeal.replace("newsdesk", "police")])
    mark_read(ann, post(editor, "hill", wall + [appeal]))
    expect cards_of(ann) == [("new_paragraphs", update, [2])]
  })
}

test "a correction that only cuts a word doesn't reach someone who read just a late reprint" {
  with_readers((editor, ann, _) => {
    first = post(editor, "coast", wall + [mistake])
    _ = correct(editor, first, wall + [truth])
    hill = post(editor, "hill", wall + [mistake])
    mark_read(ann, hill)
    expect cards_of(ann).is_empty()
    expect editor.get("/stories/{first}").json_at("versions.1.still_in") == json.encode([hill])
  })
}

test "a late reprint's old wording is news to someone who read only a still later update" {
  with_readers((editor, ann, _) => {
    for text in [two, nine] { _ = post(editor, "coast", wall + [text]) }
    hill = post(editor, "hill", wall + [two])
    mark_read(ann, post(editor, "coast", wall + [nine]))
    expect cards_of(ann) == [("new_paragraphs", hill, [2])]
    mark_read(ann, hill)
    expect cards_of(ann).is_empty()
  })
}
