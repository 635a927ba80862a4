# Reviews

Bugs 1, 3 and 7 have since been fixed, as have the late reprint and all of bug 6 but its credit with a
colon. README.md gives the rest as limits.

## 2027-01-07, at 5858501

I read all the code and ran the built server. I tried reprints with other breaks, punctuation and
scripts, 1,500 posts of odd text among random rulings and corrections, strangers, a dismissed editor,
odd ids and cursors, repeated keys, racing posts, mutes and corrections, a kill and a restart, and
deleting an account and joining again. For size, I tried long live blogs, tables, the largest article
in Chinese, and a story of 3,650 briefs. I found no panic, no lost data, and no bug in mutes or access.

### Bugs, worst first

**1. A story comes back with no new word, if a reprint has a break just after a "not" or a "no".**
L is "The old harbor wall gave way on Tuesday night after three days of easterly gales." Ann takes
coast and hill.
- Input: post these two paragraphs in coast, and Ann reads it.
  - L
  - `Police said the driver was not hurt: “He was very lucky to walk away from it.”`

  Post the same text in hill, with a paragraph break after the colon.
- Right: her feed is empty, and hill's is a `reprint`. She has read every word, in that order, and the
  "not" is still there. See SPEC.md's last rule, NOTES.md's rule 3, and its "word for word in an
  article that was read, wherever that had its breaks".
- Got: a `new_paragraphs` card with `“He was very lucky to walk away from it.”`, and hill's is an `update`.
- The same happens when a long sentence is split, as from "The council has not commented, but a
  statement is expected on Friday." to "The council has not commented. But a statement is expected on
  Friday.", or when "There were no injuries; the road reopened at noon on Friday." gets a full stop
  for its semicolon. With "has yet to comment" in the first, the feed is rightly empty.

**2. Following a results table takes a subscriber's whole feed down.**
- Input: an article has two paragraphs of prose, and then 4,000 like `Whitton 12 Lab 40 Con` (96 KB),
  with random numbers under 60. Each new version changes the numbers in 400 of those. Ann reads each
  version. There's also one unrelated story, which she hasn't read.
- Right: `GET /feed` gives that story's card, in a second or two. Every post was within the limits.
- Got: 1.5 s after 10 versions, 6 s after 20 and 19 s after 30. After 40, and again after 50, it got
  504 at 30 s, and so no card at all. With 30 versions, someone who had read only the last waited 0.3 s.

**3. One long live blog takes down the editors' list of stories.**
- Input: start with two paragraphs of 60 words. Post 550 versions, each with one more paragraph of 38
  words on top. The last is 93 KB. There's also one unrelated story.
- Right: `GET /stories` lists both, as it does after 500 versions, in 3 s. README.md gives no limit on
  a story's versions, and every post got 201.
- Got: 507 `over_memory`, "ask for less at a time". At 700 versions, `?limit=1` and `GET /stories/:id`
  got that too, after a restart. So there's no `next` to get past the blog with. A separation of two of
  its versions got 500 `unsure`, though it was saved. Subscribers' feeds still worked.

**4. After one passage is listed in such a blog, its boilerplate can't be changed again.**
- Input: the blog from bug 3, with 700 versions (118 KB), each ending in the same two footers of one
  sentence. List the first footer, which takes 0.15 s, and wait until `is_regrouping` is false. Then
  list the second, or dismiss the first.
- Right: 200, as for the first. NOTES.md says that editors can list any text, and that the regrouping
  goes on in the background.
- Got: 422 `over_cpu` for both, on each of three tries, and nothing was saved. Listing worked again
  after one more version was posted and two were separated. With 350 versions, both got 200, but took
  0.6 to 1.5 s. Another test's server was running on the same four cores during the run with 700.

### For the owner to decide

I saw each of these. They follow NOTES.md or README.md, but could hurt a user.
- **A correction that goes back to the first wording reaches nobody who read both.** Ann reads "The
  dose is 5 mg.", and then its correction, "50 mg". That's corrected back to "5 mg", and her feed is
  empty. The last thing that she was told is wrong.
- **A correction that only removes a claim tells nobody,** as when "Smith was convicted of fraud." is
  dropped. The editor gets no warning.
- **A mistake can come back as news.** Ann reads only coast's correction, and then gets a
  `new_paragraphs` card with "Smith was guilty." from hill's uncorrected copy.
- **An update that changes the facts by cutting words is hidden,** and labeled a `reprint`. That
  happened for "Twenty[-one] people were hurt", "Smith [allegedly] stole the money", "left the station
  [without] being charged", and "[Reports that] the mayor has resigned from the council [are false]".
  So it did for "5 degrees" changed to "-5 degrees".
- **In Thai, an unrelated paragraph can pass for a rewording,** since each letter is a word. Ann read
  a later version with a weather forecast, and wasn't shown the older one's paragraph about two arrests.
- **An appeal that three stories quote is learned as boilerplate,** and an update that adds only that
  isn't shown. Dismissing it doesn't last: three more stories had it with ", officials said" on the
  end, that was learned, and the update's card went away again.
- **A mute can hide an unrelated story.** A roundup groups a muted story with another, and that one
  stays hidden even after the roundup is withdrawn. The subscriber can't tell.
- **A muted story still shows a correction that's owed,** though the ticket says that the feed leaves
  the story out. This is the open question in NOTES.md.
- **Briefs can be grouped wrongly either way.** Two one-line briefs with no full stop, on different
  subjects, became one story by a footer that wasn't yet known. The same nine-word brief in two titles
  got two cards.
- **A house style can bring a story back with no news,** as "U.S." against "US" did.

## 2027-01-07, at c226317

The code hasn't changed since the review above, so I read it all and ran the built server on other
things. I tried cuts beside abbreviations, footers in several layouts, stale reprints, odd members'
names, one key from two callers, and a kill and rulings during a regrouping. For the data, I tried an
early release's (5857dcf), a link, a file cut short and a second server. For size, I tried a year of
daily blogs of 60 versions, pages of 100 of the largest articles, 150 passages learned at once among
10,000 articles, and an archive in Thai. I found no panic, and no data lost by the program.

### Bugs, worst first

The numbers go on from those above. In 5 to 8, Ann takes coast and hill. She reads coast's version,
and then hill's is posted. Both begin with these two paragraphs, and go on as given:
- "The old harbor wall gave way on Tuesday night after three days of easterly gales."
- "Engineers from the county council will inspect the damage at low tide on Friday."

F is "This article may not be reproduced without the written permission of the publisher."

**5. A changed verdict is hidden, in Japanese that uses the full stop `．` or `｡`.**
- Input: coast has `田中被告は有罪となった．佐藤被告は無罪となった．` (Tanaka was convicted. Sato was
  acquitted.) Hill has `田中被告は無罪となった．` (Tanaka was acquitted.)
- Right: a `new_paragraphs` card, and an `update`. NOTES.md ends a sentence at "any script's full
  stop", and rule 8 lets a trim draw on only one sentence.
- Got: an empty feed, and a `reprint`. It's right with `。`, or with a space after each `．`.
- The reverse happens too: just swapping coast's two sentences brings the story back.

**6. A story comes back with no new word, after a sentence that ends in "p.m." or "U.S."**
README.md says that a sentence doesn't end there, but the only harm that it names is a hidden change.
- Input: coast has "Police closed the quay at 9 p.m. Nobody was on it then. Repairs will begin in May."
  Hill cuts the middle sentence.
- Right: an empty feed, and a `reprint`. It's one plain cut, so SPEC.md's last rule applies.
- Got: a `new_paragraphs` card with that paragraph, and an `update`.
- Second input: list F as boilerplate. Coast has two paragraphs, "Police closed the quay at 9 p.m." and
  "Repairs will begin in May." Hill has only the first, with F on its end.
- Right: Ann's feed is empty, and a new subscriber gets coast's. NOTES.md says that boilerplate
  "doesn't make a version fuller or a paragraph new".
- Got: Ann has a `new_paragraphs` card. The new subscriber gets hill's, which lacks the repairs.
- Both are right with "nine." for "9 p.m.". The second also goes wrong if a listed credit, "From our
  sister title, the Coast Weekly Gazette", is put before hill's first sentence with a colon.

**7. A footer of short paragraphs is never learned, and is shown as news.**
- Input: first post six unrelated stories in hill, which Ann reads. Each ends in the three paragraphs
  "Copyright 2027 Hill Magazine Limited.", "All rights are reserved worldwide." and "Subscribe today
  and save ten pounds." Hill's version then adds only those to coast's.
- Right: the footer is learned, her feed is empty, and hill's is a `reprint`. NOTES.md says that
  "sentences in a row, of 8 words or more in all, are learned once they're in three stories".
- Got: `GET /boilerplate` is empty, she has a `new_paragraphs` card with just the footer, and hill's is
  an `update`. It's right if the same 16 words are one paragraph.

**8. Nor is a short sentence learned, if the rest of its footer was learned first.**
- Input: first post three unrelated stories that end in F, and then six that end in the one paragraph
  "Copyright Hill Magazine. " + F. Ann reads them. Hill's version adds only that paragraph to coast's.
- Right: an empty feed, and a `reprint`, by the same rule. That's what happens if the six come first.
- Got: only F is learned. She has a `new_paragraphs` card with just the footer, and hill's is an `update`.

**9. Ordinary posts in Thai are refused once the archive has about 1,000 articles.**
- Input: post unrelated articles of 2,040 words (27 KB), in 34 paragraphs, with a space only after
  every 20th word. I had no real articles, so I drew words as slow/archive.py does, from 30,000
  made-up ones of 2 to 7 Thai letters.
- Right: 201 for each. They're a fifth of the largest size. With Latin letters and spaces, the 5,000th
  took 10 ms. README.md warns of 422, but gives 13 ms for a post among 10,000 articles.
- Got: 0.15 s for the 100th, 0.46 s for the 500th, and 422 `over_cpu` for the 988th. Of posts 1,201 to
  1,300, 58 were refused. With 1,218 saved, 3 of 10 were refused after a restart, and the rest took
  0.9 s or more. Another test's server shared the four cores for much of the run.

**10. A member whose name is an email address can't be made an editor.**
- Input: join as `sam@example.com`, which gets 200. Sam can log in and get a feed. The admin sends
  `PUT /editors/sam@example.com`.
- Right: 204, as README.md's routes say, and as for "Émile" or "a b".
- Got: 404, also with `%40` or the member's id. The reply to joining says `unconfirmed`, but there's no
  route to confirm an address.

### For the owner to decide

I saw each of these. They follow NOTES.md or README.md, or neither rules them out, but could hurt a user.
- **A late reprint of the first version buries an update or a correction.** Coast's "Two people were
  hurt when the wall fell." is updated, or corrected, to "Nine people were killed when the wall fell."
  Hill then reprints the first. A new reader's card is hill's, and once she has read it her feed is empty.
- **A correction can count as read though no card showed it.** Ann reads coast's "5 degrees". Hill's
  update has "-5 degrees" and a new paragraph. Her card shows only the new one, and she marks it read.
  Coast's is then corrected to "-5 degrees", and she gets no card.
- **A changed short answer is hidden if its words are anywhere in the article.** The answer to "Is the
  water safe to drink?" went from "Yes." to "No.", and passed as read because of "There is no charge
  for testing." So did swapping "Guilty." and "Cleared." under two names.
- **Some changed numbers are hidden:** "5 mg" to ".5 mg", "2·5 mg" or Arabic "٢٫٥ mg" to 5 mg, and "106"
  to "10⁶". Yet "£1,000" to "£1000", or "9.30" to "9:30", brings a story back.
- **A footnote's mark joins two sentences.** After "Smith was found guilty on Monday.¹ Jones was found
  innocent on Monday.", "Smith was found innocent on Monday." is hidden. So it is with `[1]` or `*`.
- **A magazine's end mark is news.** A reprint that adds only " ■" to its last paragraph brings the
  story back. Listing "■" cures that only if there's a space before it.
- **Turkish capitals are news,** as in "BELEDİYE BAŞKANI" for "Belediye başkanı".
- **The audit log has the member's id and the article's for each read,** though it leaves out what was
  muted. That history is beyond the reach of `DELETE /me`.
