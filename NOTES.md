# Notes

## Open questions
- **Who decides which titles a subscriber takes?** The brief has no billing, so anyone may join and
  take any title. If titles are paid for, the routes under /subscriptions have to move to staff.
- **Can a separation be undone?** The brief says "never grouped again", so it can't, even by the
  editor who made it.
- **Does an editor belong to one title?** Stories cross titles, so here every editor works on all
  of them. One server holds one publisher.

## Rules that must always hold
1. Two articles that an editor has separated are never grouped again, even through a third.
2. Shared boilerplate alone never makes a match.
3. A story that I've read comes back only when a version that I can get has paragraphs that I
   haven't seen, and then it shows only those.
4. My feed has one card for each story, from the fullest version among the titles that I take.
5. I'm never shown an article from a title that I don't take.
6. Only editors change what's published, and only I change what I take and what I've read.
