# Notes

README.md explains the terms. "I" is a subscriber.

## Rules that must always hold
1. Two articles that an editor has separated are never grouped again, even through a third.
2. An article and its successive corrections, which are called a chain, are always in one story.
3. Shared boilerplate alone never makes a match, with top lines or without.
4. What two corrections share never, by itself, puts them in one story.
5. A reprint that differs only in its top lines is in the same story as its original, if the rest
   would match, they aren't both corrections, and no separation forbids it.
6. I'm shown only articles that I can get, which are those in my titles that aren't withdrawn. Only
   editors can fetch any other. My feed has one card for each story, from the fullest version that I
   can get, and none for a story that's muted for me, unless a correction is owed to me.
7. While a correction is owed to me, its story has a `corrected` card in my feed, even if I've muted
   it, or have read the same notice on an unrelated story. The card shows just the paragraphs that I
   haven't read character for character.
8. Otherwise, a story that I've read comes back only when a version that I can get has paragraphs
   that I haven't seen, and then it shows only those.
   - Top lines alone never bring it back. Nor does a version with the same words, in the same order,
     as one that I've read, wherever its breaks are.
   - In a version later than all that I've read, a sentence is seen only if I've read it word for
     word, or it's a trim of one sentence that I've read. That leaves out any boilerplate, or whole
     sentence that I've read, that ends it after a single letter's stop. A sentence that a correction
     carries over is only as late as the first article in its chain that had the same words.
9. Reading a late reprint of the first version never hides another title's update or correction, if
   I'd have been shown it after reading the first version itself. The exception is a correction with
   no paragraph that's new to me, such as one that only cuts words or changes punctuation. That
   reaches only those who read an earlier article in its own chain.
10. Only editors change what's published, and only I change what I take, have read and have muted.
    Nobody else can see my mutes, and they make no difference to anyone else's feed.
11. Once I've removed my mutes, my feed is just what it would be if I'd never made them.

## Other rules
Access
- Anyone may join and take any title. Every editor works on all titles.
- An editor's articles and rulings stay when their account is deleted.

Withdrawing and correcting
- A withdrawal can be repeated. The article doesn't set its story's place in the feed. Fetching it or
  marking it read gets 404, except for an editor.
- A withdrawn article counts for grouping, labels and learning boilerplate, and as read for those who
  read it.
- Any article can be corrected, even a withdrawn one or a correction, but a second try gets 409
  `already_corrected`.
- In judging whether a correction is owed, what I've read includes a version that has since been moved
  out of the story, unless it's a correction, but not an article that was never in it.
- A `corrected` card shows its paragraphs even if they're trims, top lines or boilerplate.
- A correction's `source` is the article that it corrects. Only a correction has `still_in`: the
  story's other versions, oldest first, that aren't withdrawn now and have a paragraph, character for
  character, or a run that's in its source and not in it. Boilerplate and top lines count.

Muting
- I can mute an article just when I can mark it read, and am refused in the same way. Muting can be
  repeated, marks nothing read, and affects only my feed.
- A story is muted for me while it has any article that I've muted, whether or not I've read it, and
  whichever titles its versions are in.
- A mute stays with its article through any regrouping. It lasts if I drop the title or the article is
  withdrawn or corrected, until I remove it or delete my account.
- Removing a mute affects that one article, even if I can no longer get it, and gets 204 for any id.
- My list of mutes includes articles that I can no longer get.

Matching
- A run stays within a paragraph, and a paragraph of under five words is one run. Headlines, case and
  punctuation don't count, apart from the case of a Turkish i. Symbols such as £ do, and each character
  of a script that has no spaces is a word. Words are counted that way everywhere, so "twenty-one" is two.
- Two articles match if they share at least 8 runs (12 words), and half of the shorter one's runs.
  If they share under 200, those have to cover the start of the first two paragraphs of one of them.
- They also match if they would with the top lines left out of both. An article's last paragraph is
  never a top line. Top lines count for fullness, and for how alike two versions are.
- A sentence ends in an ellipsis, or a full stop, question mark or exclamation mark that Unicode knows,
  before any closing quotes or brackets.
- Within a paragraph, a sentence doesn't end at a single letter, a common English title such as
  "Dr.", or the likes of "Jan." and "No." before a number.
- A post is compared with the articles that share a paragraph with it, or 12 words in a row, outside
  boilerplate. Between two briefs, of 200 words or fewer, one run is enough. Where many articles
  share a phrase, it leads only to the newest 25 of them. For a correction, that's the newest 25 that
  aren't corrections.
- Any version but a correction is labeled against the earlier one that it's most like. It's an update
  if it has something new, and otherwise a reprint if it keeps two thirds of the words, or else an
  excerpt.
- A story's id is its oldest article's, so it can change. `GET /stories/:id` takes any of its articles.

Overruling
- A separation outranks a join, an earlier join outranks a later one, and a join outranks a match.
  A join that's outranked when it's made gets 409.
- A chain outranks joins and matches, and moves between stories as a whole. Separating two of its
  articles gets 409 `same_chain`.
- After a separation, each other version goes with the one that it's most like, or the older in a tie.
- Articles can be separated before they've been grouped.
- The reply to a ruling shows the stories as they are when it's sent, even for a repeated key.

Boilerplate
- Boilerplate is recognized by its runs. A sentence or a line of it that has under five words is also
  recognized where it's a whole sentence or paragraph.
- Listing the same words again, even once they've been dismissed, keeps the passage's id and replaces
  its text.
- Sentences in a row, of 8 words or more in all, are learned once they're in three stories that have
  never been grouped together. Each sentence is counted by itself, in the articles that a post is
  compared with. One that's already boilerplate, or dismissed, ends the row and isn't counted.
- Such a row goes on across paragraph breaks, and past a paragraph with no words. What it has of each
  paragraph is one passage, but neighboring parts of under 8 words are the lines of a single passage.
- In judging whether a post would teach too much, a sentence counts each time that it appears, and the
  article's words include its top lines and known boilerplate.
- Listing, learning or dismissing a passage regroups every article that has any part of it, newest
  first. That goes on in the background while the passage's `is_regrouping` is true.
- A whole sentence of boilerplate doesn't make a version fuller or a paragraph new.

The feed
- Stories are in the order of their newest available version, newest first.
- Of two equally full versions, the later one wins. A story that's been read uses the fullest version
  that has something new, and returns again if another has more.
- A card for such a version shows all its new paragraphs, top lines included.
- Cutting a "not", "no" or "never" isn't a trim if either of the next two words is kept, unless
  another then covers that word, as in "was not [charged and never] arrested". Nor is a cut from the
  middle of a sentence that leaves under five words.
- A new sentence or paragraph break doesn't cut a negation that's still just before the same words,
  even if what follows is also trimmed.
- Where what follows a single letter's stop, as in "9 p.m.", is a whole sentence that was read, or
  would all be boilerplate by itself, the words before it are judged by themselves. The longest such
  ending comes off first, and then any that's left on the end. That boilerplate adds nothing to
  fullness.
- An older version can bring a story back, but not with a sentence that was reworded in a later
  version that I've read. A rewording has two thirds of the longer one's words. Either sentence, if a
  correction carries it over, is dated as in rule 8.
- A sentence isn't a later rewording of one in another title if it only repeats or trims what the story
  had before that one. All the story's versions count for that, even withdrawn ones and those in titles
  that I don't take. Nor is a top line or boilerplate, if that's true of all the rest of its version.
  Within one title, the later wording wins.
- Reading a card marks its whole article. What I've read stays seen if I drop its title, or an editor
  moves it to another story, except as above for a correction that's owed. A story with no version
  that I've read is shown whole.
