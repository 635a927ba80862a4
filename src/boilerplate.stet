// Keeps the passages that say nothing about which story an article tells, such as a legal notice.
// When one changes, the articles that have it are grouped again.
import ./matching { min_shared_runs }
import ./state { max_holders, ParagraphText, Passage, PassageStatus, Recheck, State }
import ./stories
import ./wording { Paragraph }

// Other writers wait for each batch of a recheck, so it stops after about this many words.
pub const batch_words = 50_000

// Returns the passage's id, which is the same for any text with the same words.
pub fn save(edit state: State, text: ParagraphText, status: PassageStatus, now: Moment) -> Text {
  id = Paragraph(text).id()
  state.passages.put(id, Passage { text, status, recheck: Recheck { due: now } })
  id
}

// Regroups the next batch of the articles that have this passage, going from newest to oldest.
pub fn recheck(edit state: State, id: Str, now: Moment, max_words: Int = batch_words) {
  var passage = state.passages.get(id) else panic("passages are never removed")
  progress = passage.recheck else return
  paragraph = Paragraph(passage.text)
  runs = Set.of(paragraph.runs())

  holders = state.holders(paragraph.anchors(), progress.before).keys().sorted().reversed()
  var affected = List<Text>(), words = 0, done = 0
  for holder in holders.first_items(max_holders) {
    if words >= max_words { break }
    held = state.wording_of(holder).flat_map(each => each.runs())
    if held.count(run => runs.has(run)) >= min(runs.size, min_shared_runs) { affected.push(holder) }
    words += held.size
    done += 1
  }

  stories.regroup(edit state, affected)
  passage.recheck = if done == holders.size and done < max_holders {
    none
  } else {
    Recheck { due: max(now, progress.due) + 1ms, before: holders[done - 1] }
  }

  state.passages.put(id, passage)
}
