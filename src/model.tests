// Runs random histories against a plain model of the spec. The model works on whole paragraphs,
// which have no words in common, so it needs no runs or hashes.
import ./archives { id_of, layout, post }
import ./boilerplate
import ./feed
import ./paging
import ./state { ParagraphText, Ruling, State }
import ./stories

type Number = Int where 0 <= it < 6

// These paragraphs are short, so they're top lines. The others are too long to be.
type Byline = Int where 6 <= it < 9
type Magazine = coast | hill

// A Number that stands for an article is taken modulo how many there are.
type Step =
  | post(Magazine, Byline?, Number, Number?, Number?)
  | separate(Number, Number)
  | join(Number, Number)
  | list(Number)
  | dismiss(Number)
  | read(Number)
  | toggle(Magazine)

// The model is far too slow for a long one.
type History = List<Step> where it.size <= 24

fn is_byline(paragraph: Int) -> Bool { Byline.of(paragraph) is not none }

fn word_count(paragraph: Int) -> Int {
  if is_byline(paragraph) { (paragraph - 5) * 4 } else { 14 + paragraph }
}

fn text_of(paragraph: Int) -> Text {
  List.filled_by(word_count(paragraph), at => "p{paragraph}w{at}").join(" ")
}

data Piece { magazine: Magazine, paragraphs: List<Int> }

data Model {
  articles: List<Piece> = [],
  separated: List<(Int, Int)> = [],
  joined: List<(Int, Int)> = [],
  ever_grouped: List<(Int, Int)> = [],
  boilerplate: Set<Int> = Set(),
  taken: Set<Text> = Set.of(["coast"]),
  read: Set<Int> = Set(),
}

fn Model.all(self) -> List<Int> { List.filled_by(@articles.size, at => Int(at)) }

fn Model.own(self, article: Int) -> List<Int> {
  @articles[article].paragraphs.filter(paragraph => not @boilerplate.has(paragraph))
}

// Returns the articles that a chain of links leads to from `start`.
fn Model.reach(self, start: Int, is_linked: fn(Int, Int) -> Bool) -> Set<Int> {
  var found = Set.of([start])
  for _ in @all() {
    for b in @all() {
      if found.any(a => is_linked(a, b) or is_linked(b, a)) { found.add(b) }
    }
  }

  found
}

fn take_step(edit state: State, edit model: Model, step: Step, time: Int) {
  (count, now) = (model.articles.size, Moment.epoch())
  ruling = Ruling { id: time.zero_pad(6), editor: "eve", made_at: now }
  match step {
    :post(magazine, byline, first, second, third) => {
      drawn: [Int?; 4] = [byline, first, second, third]
      paragraphs = Set.of(drawn.filter_map(number => number)).keys()
      post(edit state, paragraphs.map(paragraph => text_of(paragraph)), magazine.name)
      model.articles.push(Piece { magazine, paragraphs })
    }
    :separate(a, b) => if count > 0 and a % count != b % count {
      stories.separate(edit state, id_of(a % count), id_of(b % count), ruling)
      model.separated.push((a % count, b % count))
    }
    :join(a, b) => if count > 0 and a % count != b % count {
      var draft = copy state
      if stories.join(edit draft, id_of(a % count), id_of(b % count), ruling) {
        state = draft
        model.joined.push((a % count, b % count))
      } else {
        expect not model.separated.is_empty()
      }
    }
    :list(paragraph) | :dismiss(paragraph) => {
      text = ParagraphText(text_of(paragraph))
      id = boilerplate.save(
        edit state,
        text,
        if step is :list(_) { :listed } else { :dismissed },
        now,
      )
      while state.passages.get(id)?.recheck is not none { boilerplate.recheck(edit state, id, now) }
      if step is :list(_) {
        model.boilerplate.add(paragraph)
      } else {
        model.boilerplate.swap_remove(paragraph)
      }
    }
    :read(article) => if count > 0 {
      state.reads.put(("ann", id_of(article % count)), now)
      model.read.add(article % count)
    }
    :toggle(magazine) => if model.taken.swap_remove(magazine.name) {
      state.subscriptions.remove(("ann", magazine.name))
    } else {
      state.subscriptions.put(("ann", magazine.name), now)
      model.taken.add(magazine.name)
    }
  }
}

fn are_grouped(state: State, a: Int, b: Int) -> Bool {
  state.story_of(id_of(a)) == state.story_of(id_of(b))
}

fn check_stories(state: State, edit model: Model) {
  for (a, b) in model.separated { expect not are_grouped(state, a, b) }

  for a in model.all() {
    related = model.reach(a, (x, y) => {
      model.joined.has((x, y)) or model.own(x).any(paragraph => model.own(y).has(paragraph))
    })

    rest = model.own(a).filter(paragraph => not is_byline(paragraph))
    for b in model.all() {
      is_cut_of_b = not rest.is_empty() and rest.all(part => model.own(b).has(part))
      if are_grouped(state, a, b) {
        expect related.has(b)
        model.ever_grouped.push_unique((a, b))
      } else if is_cut_of_b or model.joined.has((a, b)) {
        expect model.separated.any(((x, y)) => {
          (are_grouped(state, a, x) and are_grouped(state, b, y))
            or (are_grouped(state, a, y) and are_grouped(state, b, x))
        })
      }
    }
  }

  // Regrouping only what each step touches gives the same stories as regrouping everything.
  var afresh = copy state
  stories.rematch(edit afresh, state.articles.all().keys())
  expect layout(afresh) == layout(state)
}

// Returns each card's article and text, newest first.
fn expected_feed(state: State, model: Model) -> List<(Text, List<Text>)> {
  var cards = List<(Text, List<Text>)>(), done = Set<Int>()
  available = model.all().filter(at => model.taken.has(model.articles[at].magazine.name)).reversed()
  for newest in available {
    if done.has(newest) { continue }
    story = model.all().filter(other => are_grouped(state, newest, other))
    done.extend(story)

    relatives = model.reach(newest, (a, b) => model.ever_grouped.has((a, b)))
    seen = model.read.keys()
      .filter(at => relatives.has(at))
      .flat_map(at => model.articles[at].paragraphs)
    var best: (Text, List<Text>)? = none, most_words = -1
    for version in available.filter(at => story.has(at)) {
      shown = if story.any(at => model.read.has(at)) {
        model.own(version).filter(paragraph => not seen.has(paragraph))
      } else {
        model.articles[version].paragraphs
      }

      words = model.own(version).sum(paragraph => word_count(paragraph))
      if not shown.is_empty() and words > most_words {
        best = (id_of(version), shown.map(paragraph => text_of(paragraph)))
        most_words = words
      }
    }

    if best is some(card) { cards.push(card) }
  }

  cards
}

fn actual_feed(state: State) -> List<(Text, List<Text>)> {
  var cards = List<(Text, List<Text>)>(), from = ""
  loop {
    page = feed.page(state, "ann", paging.Wanted { from, limit: 2 }, 3)
    cards.extend(page.cards.map(card => (card.article, card.paragraphs.map(shown => shown.text))))
    from = page.next else return cards
  }
}

// Each history starts with a few articles, so that its other steps have something to act on.
test "stories and feeds agree with the model" (first: [(Number, Number); 3], steps: History) {
  set_time_limit(120s)
  var state = State {}, model = Model {}
  state.subscriptions.put(("ann", "coast"), Moment.epoch())
  for time, step in first.map(((a, b)) => Step.post(:coast, none, a, b, none)) + steps {
    take_step(edit state, edit model, step, time)
    check_stories(state, edit model)
    expect actual_feed(state) == expected_feed(state, model)
  }
}
