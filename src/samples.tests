// Paragraphs that the tests build articles from.

pub const harbor: List<Text> = [
  "The old harbor wall gave way on Tuesday night after three days of easterly gales, and the sea reached the fish market before dawn.",
  "Twelve boats were torn from their moorings. Their owners, who had warned the council in March, spent the morning hauling wreckage off the shingle.",
  "The council did not repair the wall last summer because a grant fell through. Its engineer now puts the cost at four million pounds.",
  "Nobody was hurt, though two families on Quay Street were taken to the school hall with whatever they could carry.",
  "Older residents remember the flood of 1953, when the water stood for a week and the railway was closed until spring.",
]

pub const harbor_news = "On Friday the minister visited the town and promised that work on a new wall would begin within six weeks."

pub const bees: List<Text> = [
  "Rooftop beekeepers have had their best season in a decade, thanks to a wet May and the lime trees along the canal.",
  "One hive above the public library gave forty jars, which the staff are selling to pay for new shelves.",
]

pub const chess =
  "A girl of nine has won the county chess championship without losing a single game."

pub const bakery = "The last bakery in the valley will close at Easter unless somebody offers to take over its ovens."

pub const comet =
  "A comet should be visible low in the west just after sunset for the rest of this month."

// This is three times as long as each of the three briefs above.
pub const notice = "All material in this magazine is protected by copyright and may not be reproduced without written permission from the publisher. Opinions expressed by contributors are their own. To subscribe, renew or give a subscription as a gift, visit our website or telephone the circulation desk on any weekday between nine and five."

// Two paragraphs of this look just like a story's opening, until they're known as boilerplate.
pub const preamble: List<Text> = [
  notice,
  "Each week this column picks one small piece of news from the readers' letters.",
]

// A short article, of 93 words.
pub const quay: List<Text> = [
  "The old harbour wall gave way on Tuesday night after three days of easterly gales, flooding eleven homes and the lifeboat station.",
  "Nobody was hurt, but the council said that the repairs would cost two million pounds and could take until the autumn of next year.",
  "Fishing boats will land their catch further down the coast until a temporary berth is ready, which adds about two hours to each trip.",
  "The harbour board will meet on Friday to decide whether the rest of the quay should be closed to walkers and parked cars.",
]

pub const disclaimer = "This column is for general information only and does not amount to financial advice. The value of investments can fall as well as rise and you may get back less than you put in."
