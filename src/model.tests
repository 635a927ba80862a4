// Runs random histories on both the program and the model in plain.tests.
import ./archives { correct, id_of, layout, post }
import ./boilerplate
import ./chains
import ./drafts { Edit, Line, Number, Para, stock_sentence, words_in, Writer }
import ./feed
import ./paging
import ./plain { Card, Model, Passage, Piece }
import ./state { ParagraphText, PassageStatus, Ruling, State }
import ./stories

type Magazine = coast | hill
type Edits = List<Edit> where it.size <= 3

type Step =
  | post(Magazine, Line, Line?, Edits)
  | reprint(Magazine, Number, Edits)
  | correct(Number, Edits)
  | retract(article: Number, notice: Number, edits: Edits)
  | withdraw(Number)
  | separate(Number, Number)
  | join(Number, Number)
  | list(Number)
  | dismiss(Number)
  | read(Number)
  | toggle(Magazine)
  | toggle_mute(Number)

// The model is far too slow for a long one.
type History = List<Step> where it.size <= 24

const now = Moment.epoch()

type Trial { state: State = State {}, model: Model = Model {}, writer: Writer = Writer() }

fn Trial.publish(edit self, magazine: Magazine, take paragraphs: List<Para>, edits: Edits) {
  for change in edits { @writer.apply(edit paragraphs, change) }
  post(edit @state, paragraphs.map(para => para.text()), magazine.name)
  boilerplate.learn_from(edit @state, id_of(@model.articles.size), now)
  @model.post(Piece { title: magazine.name, paragraphs })
}

// An article can be corrected only once, so this corrects the last one in its chain. A notice takes
// the place of its text.
fn Trial.correct_chain(edit self, article: Int, notice: Number?, edits: Edits) {
  source = @model.all().filter(at => @model.chain_to(at).has(article)).max() else article
  var piece = Piece { ..@model.articles[source], corrects: source }
  if notice is some(number) {
    piece.paragraphs = [Para { sentences: [stock_sentence(number)] }]
  }

  for change in edits { @writer.apply(edit piece.paragraphs, change) }
  correct(edit @state, id_of(source), piece.paragraphs.map(para => para.text()))
  boilerplate.learn_from(edit @state, id_of(@model.articles.size), now)
  @model.post(piece)
}

fn Trial.set_status(edit self, lines: List<Para>, status: PassageStatus) {
  text = lines.map(line => line.text()).join("\n")
  _ = boilerplate.save(edit @state, ParagraphText(text), status, now)
  passage = Passage { lines, status: status.name }
  @model.passages[passage.words()] = passage
  @model.regroup()
}

fn Trial.take_step(edit self, step: Step, time: Int) {
  count = @model.articles.size
  ruling = Ruling { id: time.zero_pad(6), editor: "eve", made_at: now }
  match step {
    :post(magazine, first, second, edits) => {
      var paragraphs: List<Para> = [Para { sentences: [@writer.sentence(first)] }]
      if second is some(line) {
        paragraphs.push(Para { sentences: [@writer.sentence(line)] })
      }

      @publish(magazine, paragraphs, edits)
    }
    :reprint(magazine, source, edits) =>
      @publish(magazine, @model.articles[source % count].paragraphs, edits)
    :correct(article, edits) => @correct_chain(article % count, none, edits)
    :retract(article, notice, edits) => @correct_chain(article % count, notice, edits)
    :withdraw(article) => {
      @state.withdraw(id_of(article % count), now)
      @model.withdrawn.add(article % count)
    }
    :separate(a, b) => if @model.chain_to(a % count)[0] != @model.chain_to(b % count)[0] {
      stories.separate(edit @state, id_of(a % count), id_of(b % count), ruling)
      @model.separated.push((a % count, b % count))
      @model.regroup()
    }
    :join(a, b) => if a % count != b % count {
      var draft = copy @state
      is_joined = stories.join(edit draft, id_of(a % count), id_of(b % count), ruling)
      expect is_joined == @model.join(a % count, b % count)
      if is_joined { @state = draft }
    }
    :list(number) => @set_status([Para { sentences: [stock_sentence(number)] }], :listed)
    :dismiss(number) => if @model.passages.size > 0 {
      @set_status(@model.passages.values()[number % @model.passages.size].lines, :dismissed)
    }
    :read(article) => {
      @state.reads.put(("ann", id_of(article % count)), now)
      @model.read.add(article % count)
    }
    :toggle(magazine) => if @model.taken.swap_remove(magazine.name) {
      @state.subscriptions.remove(("ann", magazine.name))
    } else {
      @state.subscriptions.put(("ann", magazine.name), now)
      @model.taken.add(magazine.name)
    }
    :toggle_mute(article) => if @model.muted.swap_remove(article % count) {
      @state.mutes.remove(("ann", id_of(article % count)))
    } else {
      @state.mutes.put(("ann", id_of(article % count)), now)
      @model.muted.add(article % count)
    }
  }

  for id in @state.passages.all().keys() {
    while @state.passages.get(id)?.recheck is not none { boilerplate.recheck(edit @state, id, now) }
  }
}

fn number_of(id: Str) -> Int { Int(id[0]) - 97 }

fn actual_passages(state: State) -> Map<List<Int>, Passage> {
  Map.of(state.passages.all().values(), saved => {
    lines = saved.text.lines().map(
      line => Para {
        sentences: line.split_text(". ").map(text => words_in(text)),
        has_stop: line.ends_with("."),
      }.rejoined()
    )

    passage = Passage { lines, status: saved.status.name }
    (passage.words(), passage)
  })
}

fn actual_feed(state: State) -> List<Card> {
  var cards = List<Card>(), from = ""
  loop {
    page = feed.page(state, "ann", paging.Wanted { from, limit: 2 }, 3)
    cards.extend(page.cards.map(card => Card {
      story: number_of(card.story),
      status: card.status.name,
      article: number_of(card.article),
      paragraphs: card.paragraphs.map(shown => (shown.position, shown.text)),
      other_versions: card.other_versions.map(other => number_of(other.article)),
    }))

    from = page.next else return cards
  }
}

fn Trial.check(self) {
  placements = @state.placements.all().values()
  for (a, b) in @model.separated { expect placements[a].story != placements[b].story }
  expect placements.map(row => number_of(row.story)) == @model.stories
  expect placements.map(row => number_of(row.lineage)) == @model.lineages
  expect actual_passages(@state) == @model.passages
  expect actual_feed(@state) == @model.feed()
  for at in @model.all() {
    listed = chains.still_in(@state, @state.versions_of(placements[at].story)).get(id_of(at))
    expect listed.map(ids => ids.map(id => number_of(id))) == @model.still_in(at)
  }

  // A mute could hide a wrong card, so the feeds are also compared once every mute is removed.
  if not @model.muted.is_empty() {
    var unmuted = copy @state
    _ = unmuted.mutes.remove_range(:under("ann"))
    expect actual_feed(unmuted) == Model { ..@model, muted: Set() }.feed()
  }

  // Regrouping only what each step touches gives the same stories as regrouping everything.
  var afresh = copy @state
  stories.rematch(edit afresh, @state.articles.all().keys())
  expect layout(afresh) == layout(@state)
}

fn play(steps: [Step]) -> Model {
  var trial = Trial {}
  for time, step in steps {
    trial.take_step(step, time)
    trial.check()
  }

  trial.model
}

// Each history starts with a few articles, so that its other steps have something to act on.
test "stories and feeds agree with the model" (first: [(Line, Number); 3], steps: History) {
  set_time_limit(120s)
  posts = first.map(((lead, number)) => Step.post(:coast, lead, some(:stock(number)), []))
  _ = play(posts + [:toggle(:coast)] + steps)
}

// Few random histories cut across two sentences that were read, so these begin with such a cut.
test "they agree after two sentences are run into one" (
  lines: [Line; 2],
  cut: Number,
  steps: History,
) {
  set_time_limit(120s)
  first = Step.post(:coast, :fresh(6), some(lines[0]), [:add(0, lines[1]), :merge(1)])
  _ = play([first, :toggle(:coast), :read(0), :reprint(:coast, 0, [:splice(1, cut)])] + steps)
}

test "they agree after a story that was read gets other top lines" (
  bylines: [Number; 2],
  edit_too: Edit?,
  steps: History,
) {
  set_time_limit(120s)
  var edits: List<Edit> = [:byline(bylines[1])]
  if edit_too is some(more) { edits.push(more) }
  first = Step.post(:coast, :fresh(6), none, [:byline(bylines[0])])
  _ = play([first, :toggle(:coast), :read(0), :reprint(:coast, 0, Edits(edits))] + steps)
}

// Few random histories correct what has been read, so these begin with a correction in each title.
test "they agree after an article and its reprint are corrected" (
  lines: [Line; 2],
  edits: [Edits; 3],
  read: Number,
  steps: History,
) {
  set_time_limit(120s)
  first = Step.post(:coast, :fresh(6), some(lines[0]), [:add(0, lines[1])])
  opening: List<Step> = [first, :reprint(:hill, 0, edits[0]), :toggle(:coast), :toggle(:hill)]
  _ = play(opening + [:read(read), :correct(0, edits[1]), :read(2), :correct(1, edits[2])] + steps)
}

// Few random histories correct or regroup a muted story, so these begin with one in both titles.
test "they agree after a story is muted and corrected" (
  edits: [Edits; 2],
  read: Number,
  muted: Number,
  steps: History,
) {
  set_time_limit(120s)
  first = Step.post(:coast, :fresh(6), some(:fresh(0)), [])
  opening: List<Step> = [first, :reprint(:hill, 0, edits[0]), :toggle(:coast), :toggle(:hill)]
  _ = play(opening + [:read(read), :toggle_mute(muted), :correct(0, edits[1])] + steps)
}

// Few random histories give unrelated stories the same correction, so these begin with two, which
// may once have been grouped.
test "they agree after two stories are retracted with much the same notice" (
  were_grouped: Bool,
  notice: Number,
  edits: [Edits; 2],
  steps: History,
) {
  set_time_limit(120s)
  report = Step.post(:coast, :fresh(6), none, [])
  var opening: List<Step> = [report, report, :toggle(:coast), :read(0), :read(1)]
  if were_grouped { opening += [:join(0, 1), :separate(0, 1)] }
  opening += [:retract(0, notice, edits[0]), :read(2), :retract(1, notice, edits[1])]
  _ = play(opening + steps)
}

// These begin with an update that rewords a sentence, and then the older article is corrected
// twice.
test "they agree on which of two wordings is later" (
  word: Number,
  edits: [Edits; 2],
  read: [Number; 2],
  steps: History,
) {
  set_time_limit(120s)
  first = Step.post(:coast, :fresh(6), some(:fresh(0)), [:add(0, :fresh(1))])
  update = Step.reprint(:hill, 0, [:reword(1, word)])
  opening: List<Step> = [first, update, :toggle(:coast), :toggle(:hill), :correct(0, edits[0])]
  _ = play(opening + [:read(read[0]), :correct(0, edits[1]), :read(read[1])] + steps)
}

// Few random histories have three unrelated stories that share text, so these begin with them.
test "they agree while a footer is learned" (
  footer: [Number; 2],
  edits: [Edit?; 3],
  steps: History,
) {
  set_time_limit(120s)
  posts = edits.list().map(change => {
    var all: List<Edit> = [:add(0, :stock(footer[1])), :merge(1)]
    if change is some(more) { all.push(more) }
    Step.post(:coast, :fresh(2), some(:stock(footer[0])), Edits(all))
  })

  model = play(posts + [:toggle(:coast)] + steps)
  if edits.all(change => change is none) { expect not model.passages.is_empty() }
}

// These stock sentences have seven words and four.
test "they agree while a footer of short paragraphs is learned" (
  edits: [Edit?; 3],
  steps: History,
) {
  set_time_limit(120s)
  posts = edits.list().map(change => {
    var all: List<Edit> = [:add(0, :stock(5))]
    if change is some(more) { all.push(more) }
    Step.post(:coast, :fresh(2), some(:stock(3)), Edits(all))
  })

  model = play(posts + [:toggle(:coast)] + steps)
  if edits.all(change => change is none) { expect not model.passages.is_empty() }
}

// This stock sentence has a "not".
test "they agree after a sentence that was read is broken in two" (
  word: Number,
  edit_too: Edit?,
  steps: History,
) {
  set_time_limit(120s)
  var edits: List<Edit> = [:add_stop(1, word), :split(1)]
  if edit_too is some(more) { edits.push(more) }
  first = Step.post(:coast, :fresh(6), some(:stock(2)), [])
  _ = play([first, :toggle(:coast), :read(0), :reprint(:coast, 0, Edits(edits))] + steps)
}

// The reprint drops the paragraph after the letter, and runs the next one on.
test "they agree after a cut that follows a single letter's stop" (
  lines: [Line; 2],
  edit_too: Edit?,
  listed: Number,
  read: Number,
  steps: History,
) {
  set_time_limit(120s)
  var edits: List<Edit> = [:drop(2), :merge(1)]
  if edit_too is some(more) { edits.push(more) }
  ending: Edits = [:end_in_letter(1), :add(0, lines[0]), :add(0, lines[1])]
  first = Step.post(:coast, :fresh(6), some(:fresh(0)), ending)
  _ = play(
    [first, :toggle(:coast), :list(listed), :reprint(:coast, 0, Edits(edits)), :read(read)] + steps
  )
}

test "they agree after another title reprints a version that has been reworded" (
  word: Number,
  is_correction: Bool,
  edits: Edits,
  steps: History,
) {
  set_time_limit(120s)
  first = Step.post(:coast, :fresh(6), some(:fresh(0)), [:add(0, :fresh(1))])
  update: Step = if is_correction {
    :correct(0, [:reword(1, word)])
  } else {
    :reprint(:coast, 0, [:reword(1, word)])
  }

  opening: List<Step> = [first, update, :reprint(:hill, 0, edits), :toggle(:coast), :toggle(:hill)]
  _ = play(opening + [:read(2)] + steps)
}
