# Notes

## Open questions
- Does rule 16 cover Alt-Backspace? For now it doesn't. A dialog's field, which is the library's,
  deletes a word at Alt with 0x7F, and does nothing at Alt with Ctrl-H. On a board, neither acts.
- Should other slow keys be ignored too, as the B of ↓ is? F1 and F4 are often Esc, O and P or S,
  and Shift-↓ ends in B, so on a slow link each can ring a lead. For now only ↓ is guarded, and
  every other P, B or S rings.

## Rules that must always hold
1. Every row has each of my bells exactly once.
2. No bell moves more than one place from one row to the next.
3. No row is rung twice, except the opening row at the very end.
4. A row that breaks none of those rules is never refused, and a refusal costs me nothing.
5. A folded block is exactly my passage again and again, and every row of it obeys rules 1 to 3.
6. A challenge is solved only when I'm home and have done all that it asks, and every challenge
   can be solved.
7. Only a finished composition is saved. It comes back as I made it, and saving never loses another.
8. Only saving changes the book, and it never overwrites a damaged file.
9. Esc and q never drop my rows without asking, unless the book has them at that moment.
10. A cancelled fold leaves my rows, leads, blocks and chosen swaps as they were.
11. Every lead is exactly what its method and call say, up to home, even after a fold, a change of
    method or a save.
12. Leads are checked as strictly as rows made by hand, and one that breaks no rule is never refused.
13. A refused lead, or a refused or cancelled method, leaves my rows, leads, blocks, method and
    chosen swaps alone.
14. Whatever r puts back is exactly what Backspace took.
15. An r that puts nothing back changes nothing but the status line.
16. Backspace does the same, whichever of its two bytes my terminal sends.
17. Where my book is kept never depends on the folder that I start in.
18. ↓ never rings a lead, however slowly it arrives.

## Other rules
- There are three to eight bells.
- Every change swaps at least one pair, so the shortest composition has two changes.
- There are two kinds of simple path. The novice's bell keeps to a few neighboring places, or it
  plain hunts, going steadily to the back and the front with two rows at each end.
- The opening row is row 0, and a length counts changes, so all six rows of three bells are 6 changes.
- Ringing the opening row again ends the composition. No row, lead or fold can follow, and a block
  can't pass through it.
- "Every row from here has been rung" shows exactly when the bells aren't home and no change can be
  rung, though the status line gives way to a fold that's being chosen or a key that was refused.
- Choosing a swap drops any chosen swap that shares a bell with it.
- A passage to fold always ends at the latest row. It may hold whole blocks and leads, but not part
  of one. Its count includes the first time through, and is at least 2.
- Making a fold drops the swaps that were chosen for the next row.
- Moving a fold's first row sets its count back to 2, and a key that leaves that row where it is
  keeps the count. The count stops at the first that's refused.
- A fold is taken whole or not at all. Undoing it leaves its passage, rung once.
- A lead that reaches home partway stops there, keeping its letter. A fold's repeat of a lead can't
  do that, since a block is whole passages (rule 5), so that fold is refused.
- A lead's changes count as by hand, except where a fold repeats them.
- Ringing a lead drops the chosen swaps. Accepting a method keeps them.
- At home, P, B, S and m are refused as a swap is. While a fold is being chosen, they do nothing.
- In place notation, spare spaces are ignored, but a dot has to have a change on each side of it. A
  capital X isn't a change. A call can have a comma, as a lead can.
- A method can change in any way that leaves the changes of the composition's leads as they are.
  Leads that are waiting to be put back don't count. Neither Backspace nor r changes the method.
- Only ringing a row or a lead, making a fold or leaving the board forgets what's waiting to be put
  back. A refused key or a cancelled fold doesn't. It's never saved, and Esc and q don't ask about it.
- A Backspace that only clears swaps, or finds no row to take, adds nothing to what's waiting.
- Putting something back drops the chosen swaps and scrolls to the end. With nothing waiting, even at
  home, r says "There's nothing to put back." While a fold is being chosen, it does nothing.
- r refuses a waiting lead that the method no longer has, and says why. That lead and all that
  follows it keep waiting.
- A lead that came home can be put back under any method whose lead is the same as far as home.
- A lead's mark follows its last row's note. If there's no room there, it's above the row's number.
- A goal that's missed doesn't stop the ringing, or the saving. At home the status line says that
  it was missed, and ends "Saved as …" while the composition is saved, or else "Backspace undoes."
- A challenge's tick comes from any saved composition that solves it, even one made in free ringing.
  A saved composition opens beside the last challenge in the list that it solves, so it shows no
  calling, even if it was made in free ringing.
- A saved name is trimmed, can't be blank, and can't be exactly the same as another. Nothing in the
  program replaces or deletes a saved composition.
- If the disk fails at the very end of a save, it says "Not saved" although the file may have the
  composition. Its name is then taken.
- When s, Esc or q is pressed on a saved composition, the file is read again. The composition stays
  saved only if the file has it under that name, with the same bells, rows, blocks and leads, and the
  same method as it was typed. Otherwise, or if the file can't be read, it's unsaved until it's saved
  again.
- Once r has put all of a saved composition back, it counts as saved again under its name, so long as
  the method is typed as it was saved. r doesn't read the file.
- A composition is saved with its method, unless it has no leads and still has the method that its
  board began with. A book is damaged if it has a bad method, a bad lead, or leads with no method.
- The menu doesn't watch the file. It shows the book as it was last read or saved.
- Ctrl-C quits at once. It's the only key that leaves unsaved rows without asking.
- A key that arrives within 50 ms of Esc is read as Alt with that key, so neither counts by itself.
- Alt-[ and Alt-O are the same bytes as the start of ↓, so a B straight after either is ignored,
  even in a dialog's field.
- Brackets push the bells to the right, so in a narrow window "Enlarge the window" can come and go
  as blocks are made or scrolled into view. A note that's cut off doesn't bring it up.
- A note beside a row ends in "…" if deeply nested blocks leave no room for all of it.
- book.json may not be a link out of its folder, though the folder changes/ may be a link.
- Every step in the book is read as written, or the book is refused. A step can list its pairs in
  any order.
- If the book is damaged or has a composition that breaks a rule, the program says so and leaves the
  file alone. At the start it then exits with 1, and during play the save is refused.
