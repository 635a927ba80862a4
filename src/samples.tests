// Paragraphs that the tests build articles from.

pub const harbor: List<Text> = [
  "The old harbor wall gave way on Tuesday night after three days of easterly gales, and the sea reached the fish market before dawn.",
  "Twelve boats were torn from their moorings. Their owners, who had warned the council in March, spent the morning hauling wreckage off the shingle.",
  "The council did not repair the wall last summer because a grant fell through. Its engineer now puts the cost at four million pounds.",
  "Nobody was hurt, though two families on Quay Street were taken to the school hall with whatever they could carry.",
  "Older residents remember the flood of 1953, when the water stood for a week and the railway was closed until spring.",
]

pub const harbor_news = "On Friday the minister visited the town and promised that work on a new wall would begin within six weeks."

pub const bees: List<Text> = [
  "Rooftop beekeepers have had their best season in a decade, thanks to a wet May and the lime trees along the canal.",
  "One hive above the public library gave forty jars, which the staff are selling to pay for new shelves.",
]

pub const chess =
  "A girl of nine has won the county chess championship without losing a single game."

pub const ovens = "The last bakery in the valley will close at Easter unless somebody offers to take over its ovens."

pub const comet =
  "A comet should be visible low in the west just after sunset for the rest of this month."

// This is three times as long as each of the three briefs above.
pub const copyright = "All material in this magazine is protected by copyright and may not be reproduced without written permission from the publisher. Opinions expressed by contributors are their own. To subscribe, renew or give a subscription as a gift, visit our website or telephone the circulation desk on any weekday between nine and five."

// Two paragraphs of this look just like a story's opening, until they're known as boilerplate.
pub const preamble: List<Text> = [
  copyright,
  "Each week this column picks one small piece of news from the readers' letters.",
]

// A short article, of 93 words.
pub const quay: List<Text> = [
  "The old harbour wall gave way on Tuesday night after three days of easterly gales, flooding eleven homes and the lifeboat station.",
  "Nobody was hurt, but the council said that the repairs would cost two million pounds and could take until the autumn of next year.",
  "Fishing boats will land their catch further down the coast until a temporary berth is ready, which adds about two hours to each trip.",
  "The harbour board will meet on Friday to decide whether the rest of the quay should be closed to walkers and parked cars.",
]

// Its opening, which is enough to match it.
pub const flood: List<Text> = quay[..2].list()

pub const disclaimer = "This column is for general information only and does not amount to financial advice. The value of investments can fall as well as rise and you may get back less than you put in."

// An article of 29 words, and some sentences that a version may add.
pub const wall: List<Text> = [
  "The old harbor wall gave way on Tuesday night after three days of easterly gales.",
  "Engineers from the county council will inspect the damage at low tide on Friday.",
]

pub const closing = "Police closed the quay at 9 p.m."
pub const repairs = "Repairs will begin in May."
pub const mistake = "Police said that two hundred people had been rescued."
pub const truth = "Police said that two people had been rescued."

// Two unrelated reports.
pub const bakery: List<Text> = [
  "A bakery in Mill Lane was closed by inspectors on Friday after mice were found in its flour store, according to a former employee.",
  "The owner, who has run the shop for thirty years, could not be reached for comment at his home or through his solicitor.",
]

pub const mayor: List<Text> = [
  "The mayor claimed four thousand pounds in expenses for a conference in Lisbon that she never attended, papers seen by this magazine suggest.",
  "Opposition councillors called for her to step aside while the district auditor looks into every claim made since the last election.",
]

// Returns words that are all different, and that no other name gives.
pub fn numbered_words(name: Str, count: Size) -> List<Text> {
  List.filled_by(count, at => "{name}w{at}")
}

// This has no full stop, so it can be a top line.
pub fn numbered_line(name: Str, words: Size) -> Text { numbered_words(name, words).join(" ") }

pub fn numbered_sentence(name: Str, words: Size) -> Text { numbered_line(name, words) + "." }
