# Notes

## Open questions
- Should a correction that only cuts words, or only changes punctuation, reach someone who read just
  another title's late reprint? For now it doesn't. Rule 17 asks for it, since it would be owed to a
  reader of the first version, but rule 3 forbids it, since she has seen every paragraph.
- How old is a late reprint's own sentence, when it's the one that may have been reworded? For now it's
  as old as the reprint. So if coast updates a story, hill reprints the first version and coast then
  posts its update again, someone who reads only that last one is shown hill's old wording as news.

## Rules that must always hold
1. Two articles that an editor has separated are never grouped again, even through a third.
2. Shared boilerplate alone never makes a match, with top lines or without.
3. A story that I've read comes back only when a version that I can get has paragraphs that I
   haven't seen, and then it shows only those. In a correction that's owed to me, a paragraph is
   seen only if I've read it character for character.
4. My feed has one card for each story, from the fullest version that I can get, unless a correction
   is owed to me. I can get an article if I take its title and it isn't withdrawn. A story that's
   muted for me has no card, except under rule 11.
5. I'm never shown an article from a title that I don't take.
6. Only editors change what's published, and only I change what I take and what I've read.
7. A reprint that differs only in its top lines is in the same story as its original, if the rest
   would match, they aren't both corrections, and no separation forbids it.
8. In a version later than all that I've read, a sentence counts as read only if I've read it word
   for word, or it's a trim of one sentence that I've read. That leaves out any boilerplate, or whole
   sentence that I've read, that ends it after a single letter's stop. A sentence that a correction
   carries over is only as late as the first article in its chain that had it.
9. Top lines alone never bring back a story that I've read, unless they're in a correction that's
   owed to me.
10. Once an article is withdrawn, no feed has it, and only editors can fetch it.
11. While a correction is owed to me, its story has a `corrected` card in my feed, even if I've read
    the same notice on an unrelated story.
12. An article and its corrections are always in one story.
13. What two corrections share never, by itself, puts them in one story.
14. Only I can see or change my mutes, and they make no difference to anyone else's feed.
15. Once I've removed my mutes, my feed is just what it would be if I'd never made them.
16. A version with the same words, in the same order, as one that I've read never brings the story
    back, wherever its breaks are, unless it's a correction that's owed.
17. Reading a late reprint of the first version never hides another title's update or correction, if
    I'd have been shown it after reading the first version itself. Rule 3 comes first.

## Other rules
Access
- Anyone may join and take any title. Every editor works on all titles.

Withdrawing and correcting
- A withdrawal is final, and can be repeated. The article gives no card, isn't among
  `other_versions` and doesn't set its story's place, though the story may still have its id.
  Fetching it or marking it read gets 404, except for an editor.
- A withdrawn article still counts for grouping, labels and learning boilerplate, and as read for
  those who read it.
- Correcting an article withdraws it and posts a new version in its title, in one step. Any article
  can be corrected, even a withdrawn one or a correction, but a second try gets 409
  `already_corrected`. An article and its successive corrections are a chain.
- A correction that I can get is owed to me if I've read an earlier article in its chain, and it has
  a paragraph that isn't, character for character, in any version that I've read. That includes a
  version that has since been moved out of the story, unless it's a correction, but not an article
  that was never in it.
- My card is then from the newest correction that's owed, and shows exactly those paragraphs, even if
  they're trims, top lines or boilerplate. When none is owed, a correction is a version like any other.
- A correction's `kind` is `correction`, and its `source` is the article that it corrects. Only a
  correction has `still_in`: the story's other versions, oldest first, that aren't withdrawn now and
  have a paragraph, character for character, or a run that's in its source and not in it.
  Boilerplate and top lines count.

Muting
- I can mute an article just when I can mark it read, and am refused in the same way. Muting can be
  repeated, and marks nothing read. I can still fetch a muted story's articles, and mark them read.
- A story is muted for me while it has any article that I've muted, whether or not I've read it, and
  whichever titles its versions are in.
- A mute stays with its article through any regrouping. It lasts if I drop the title or the article is
  withdrawn or corrected, until I remove it or delete my account.
- A muted story has a card only while a correction is owed to me, and that's the usual `corrected`
  card. Reading it leaves the story muted.
- Removing a mute affects that one article, even if I can no longer get it, and gets 204 for any id.
- My list of mutes has the latest posted article first, and includes those that I can no longer get.

Matching
- A run is five words in a row within a paragraph, or the whole of a shorter paragraph. Headlines,
  case and punctuation don't count, apart from the case of a Turkish i. Symbols such as £ do, and each
  character of a script that has no spaces is a word.
- Two articles match if they share at least 8 runs (12 words), and half of the shorter one's runs.
  If they share under 200, those have to cover the start of the first two paragraphs of one of them.
- They also match if they would with the top lines left out of both. A paragraph is a top line if it
  has 12 words or fewer, doesn't end as a sentence does, is among the first three, isn't the last,
  and has only top lines above it. Top lines are shown, and count for fullness and for how alike two
  versions are.
- Two corrections never match each other, whatever these rules say. A correction can match any other
  article, older or newer. What corrections share still counts toward learning boilerplate.
- A sentence ends in an ellipsis, or a full stop, question mark or exclamation mark that Unicode knows,
  before any closing quotes or brackets. Within a paragraph, a space has to follow, except after `。`,
  `！` or `？`. Words are counted as they are for runs, so "twenty-one" is two.
- Within a paragraph, a sentence doesn't end at a single letter, a common English title such as
  "Dr.", or the likes of "Jan." and "No." before a number. An article keeps the sentences that it
  was split into when it was posted.
- A post is compared with the articles that share a paragraph with it, or 12 words in a row, outside
  boilerplate. Between two briefs, of 200 words or fewer, one run is enough. Where many articles
  share a phrase, it leads only to the newest 25 of them. For a correction, that's the newest 25 that
  aren't corrections.
- Any version but a correction is labeled against the earlier one that it's most like. It's an update
  if it has something new, and otherwise a reprint if it keeps two thirds of the words, or else an
  excerpt.
- A story's id is its oldest article's, so it can change. `GET /stories/:id` takes any of its articles.

Overruling
- A separation outranks a join, an earlier join outranks a later one, and a join outranks a match.
  A join that's outranked when it's made gets 409.
- A chain outranks joins and matches, and moves between stories as a whole. Separating two of its
  articles gets 409 `same_chain`.
- After a separation, each other version goes with the one that it's most like, or the older in a tie.
- Articles can be separated before they've been grouped. Nobody can undo a separation.
- The reply to a ruling shows the stories as they are when it's sent, even for a repeated key.

Boilerplate
- Boilerplate is what editors have listed and what the server has learned. It's recognized by its
  runs. A sentence or a line of it that has under five words is also recognized where it's a whole
  sentence or paragraph. Listing the same words again replaces the passage's text.
- Sentences in a row, of 8 words or more in all, are learned once they're in three stories that have
  never been grouped together. Each sentence is counted by itself, in the articles that a post is
  compared with. One that's already boilerplate, or dismissed, ends the row and isn't counted. A
  dismissed passage can be listed, but is learned again only within a longer sentence.
- Such a row goes on across paragraph breaks, and past a paragraph with no words. What it has of each
  paragraph is one passage, but neighboring parts of under 8 words are the lines of a single passage.
- A post teaches nothing if the sentences that it would teach come to over 80 words, and also to over
  three quarters of its words. A sentence counts each time that it appears, and the article's words
  include its top lines and known boilerplate. That limit doesn't apply to what editors list, and a
  passage that has been learned stays until it's dismissed.
- Listing, learning or dismissing a passage regroups every article that has any part of it, newest
  first. That goes on in the background while the passage's `is_regrouping` is true.
- Boilerplate is shown in an unread card. A whole sentence of it doesn't make a version fuller or a
  paragraph new.

The feed
- Stories are in the order of their newest available version, newest first.
- The fullest version has the most words, and the later one wins a tie. A story that's been read
  uses the fullest version that has something new, and returns again if another has more.
- A version has nothing new if its new paragraphs are all among its own top lines. If it has any
  other, its card shows them all, top lines included.
- A paragraph is new if one of its sentences isn't word for word in an article that was read,
  wherever that had its breaks, and can't be made by cutting words from one of its sentences.
  Cutting a "not", "no" or "never" makes it new if either of the next two words is kept, unless
  another then covers that word, as in "was not [charged and never] arrested". So does a cut from
  the middle of a sentence that leaves under five words.
- A new sentence or paragraph break doesn't cut a negation that's still just before the same words,
  even if what follows is also trimmed.
- Where what follows a single letter's stop, as in "9 p.m.", is a whole sentence that was read, or
  would all be boilerplate by itself, the words before it are judged by themselves. The longest such
  ending comes off first, and then any that's left on the end. That boilerplate adds nothing to
  fullness. An article that was saved before this rule is judged as if it had no such stops.
- An older version can bring a story back, but not with a sentence that was reworded in a later
  version that the subscriber has read. A rewording has two thirds of the longer one's words.
  In judging which of two sentences is later, each sentence of a correction is as old as the first
  article in its chain that has a sentence of the same words.
- A sentence isn't a later rewording of one in another title if it only repeats or trims what the story
  had before that one. All the story's versions count for that, even withdrawn ones and those in titles
  that the subscriber doesn't take. Nor is a top line or boilerplate, if that's true of all the rest of
  its version. Within one title, the later wording wins.
- Reading a card marks its whole article. What was read stays seen if the subscriber drops its title,
  or an editor moves it to another story, except as above for a correction that's owed. A story with
  no version read is shown whole.
