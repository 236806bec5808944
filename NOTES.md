# Notes

## Open questions
- **Is ringing the opening row twice in succession a composition?** The spec's words would allow
  it. Here every change has to swap at least one pair, so the shortest composition has two changes.
- **What's a "simple path"?** Here it's one of two: the novice's bell keeps to a few neighboring
  places, or it plain hunts, going steadily to the back and the front with two rows at each end.
- **How many bells?** The spec doesn't say. Here it's three to eight, as in most towers.

## Rules that must always hold
1. Every row has each of my bells exactly once.
2. No bell moves more than one place from one row to the next.
3. No row is rung twice, except the opening row at the very end.
4. A row that breaks none of those rules is never refused, and a refusal costs me nothing.
5. A folded block is exactly my passage again and again, and every row of it obeys rules 1 to 3.
6. A challenge is solved only when I'm home and have done all that it asks, and every challenge
   can be solved.
7. Only a finished composition is saved. It comes back as I made it, and saving never loses another.
