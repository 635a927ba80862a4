# Reviews

## 2027-01-07, at 5858501

I read all the code and ran the built server. I tried reprints with other breaks, punctuation and
scripts, 1,500 posts of odd text among random rulings and corrections, strangers, a dismissed editor,
odd ids and cursors, repeated keys, racing posts, mutes and corrections, a kill and a restart, and
deleting an account and joining again. For size, I tried long live blogs, tables, the largest article
in Chinese, and a story of 3,650 briefs. I found no panic, no lost data, and no bug in mutes or access.

### Bugs, worst first

**1. A story comes back with no new word, if a reprint has a break just after a "not" or a "no".**
L is "The old harbor wall gave way on Tuesday night after three days of easterly gales." Ann takes
coast and hill.
- Input: post these two paragraphs in coast, and Ann reads it.
  - L
  - `Police said the driver was not hurt: “He was very lucky to walk away from it.”`

  Post the same text in hill, with a paragraph break after the colon.
- Right: her feed is empty, and hill's is a `reprint`. She has read every word, in that order, and the
  "not" is still there. See SPEC.md's last rule, NOTES.md's rule 3, and its "word for word in an
  article that was read, wherever that had its breaks".
- Got: a `new_paragraphs` card with `“He was very lucky to walk away from it.”`, and hill's is an `update`.
- The same happens when a long sentence is split, as from "The council has not commented, but a
  statement is expected on Friday." to "The council has not commented. But a statement is expected on
  Friday.", or when "There were no injuries; the road reopened at noon on Friday." gets a full stop
  for its semicolon. With "has yet to comment" in the first, the feed is rightly empty.

**2. Following a results table takes a subscriber's whole feed down.**
- Input: an article has two paragraphs of prose, and then 4,000 like `Whitton 12 Lab 40 Con` (96 KB),
  with random numbers under 60. Each new version changes the numbers in 400 of those. Ann reads each
  version. There's also one unrelated story, which she hasn't read.
- Right: `GET /feed` gives that story's card, in a second or two. Every post was within the limits.
- Got: 1.5 s after 10 versions, 6 s after 20 and 19 s after 30. After 40, and again after 50, it got
  504 at 30 s, and so no card at all. With 30 versions, someone who had read only the last waited 0.3 s.

**3. One long live blog takes down the editors' list of stories.**
- Input: start with two paragraphs of 60 words. Post 550 versions, each with one more paragraph of 38
  words on top. The last is 93 KB. There's also one unrelated story.
- Right: `GET /stories` lists both, as it does after 500 versions, in 3 s. README.md gives no limit on
  a story's versions, and every post got 201.
- Got: 507 `over_memory`, "ask for less at a time". At 700 versions, `?limit=1` and `GET /stories/:id`
  got that too, after a restart. So there's no `next` to get past the blog with. A separation of two of
  its versions got 500 `unsure`, though it was saved. Subscribers' feeds still worked.

**4. After one passage is listed in such a blog, its boilerplate can't be changed again.**
- Input: the blog from bug 3, with 700 versions (118 KB), each ending in the same two footers of one
  sentence. List the first footer, which takes 0.15 s, and wait until `is_regrouping` is false. Then
  list the second, or dismiss the first.
- Right: 200, as for the first. NOTES.md says that editors can list any text, and that the regrouping
  goes on in the background.
- Got: 422 `over_cpu` for both, on each of three tries, and nothing was saved. Listing worked again
  after one more version was posted and two were separated. With 350 versions, both got 200, but took
  0.6 to 1.5 s. Another test's server was running on the same four cores during the run with 700.

### For the owner to decide

I saw each of these. They follow NOTES.md or README.md, but could hurt a user.
- **A correction that goes back to the first wording reaches nobody who read both.** Ann reads "The
  dose is 5 mg.", and then its correction, "50 mg". That's corrected back to "5 mg", and her feed is
  empty. The last thing that she was told is wrong.
- **A correction that only removes a claim tells nobody,** as when "Smith was convicted of fraud." is
  dropped. The editor gets no warning.
- **A mistake can come back as news.** Ann reads only coast's correction, and then gets a
  `new_paragraphs` card with "Smith was guilty." from hill's uncorrected copy.
- **An update that changes the facts by cutting words is hidden,** and labeled a `reprint`. That
  happened for "Twenty[-one] people were hurt", "Smith [allegedly] stole the money", "left the station
  [without] being charged", and "[Reports that] the mayor has resigned from the council [are false]".
  So it did for "5 degrees" changed to "-5 degrees".
- **In Thai, an unrelated paragraph can pass for a rewording,** since each letter is a word. Ann read
  a later version with a weather forecast, and wasn't shown the older one's paragraph about two arrests.
- **An appeal that three stories quote is learned as boilerplate,** and an update that adds only that
  isn't shown. Dismissing it doesn't last: three more stories had it with ", officials said" on the
  end, that was learned, and the update's card went away again.
- **A mute can hide an unrelated story.** A roundup groups a muted story with another, and that one
  stays hidden even after the roundup is withdrawn. The subscriber can't tell.
- **A muted story still shows a correction that's owed,** though the ticket says that the feed leaves
  the story out. This is the open question in NOTES.md.
- **Briefs can be grouped wrongly either way.** Two one-line briefs with no full stop, on different
  subjects, became one story by a footer that wasn't yet known. The same nine-word brief in two titles
  got two cards.
- **A house style can bring a story back with no news,** as "U.S." against "US" did.
