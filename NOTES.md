# Notes

## Rules that must always hold
1. Every row has each of my bells exactly once.
2. No bell moves more than one place from one row to the next.
3. No row is rung twice, except the opening row at the very end.
4. Rules 1 to 3 hold as strictly in a lead or a folded block as in rows made by hand. A row or a
   lead that breaks none of them is never refused.
5. A folded block is exactly my passage again and again.
6. Every lead is exactly what its method and call say, up to home, even after a fold, a change of
   method or a save.
7. A refusal or a cancel costs me nothing. My rows, leads, blocks, method and chosen swaps stay as
   they were, and so does what's waiting for r. A refused r changes only the status line.
8. Whatever r puts back is exactly what Backspace took.
9. A challenge is solved only when I'm home and have done all that it asks, and every challenge
   can be solved.
10. Only a finished composition is saved. It comes back as I made it, and saving never loses
    another.
11. Only saving changes the book, and it never overwrites a damaged file.
12. Where my book is kept never depends on the folder that I start in.
13. Esc and q never drop my rows without asking, unless the book has them at that moment.
14. Backspace does the same, whichever of its two bytes my terminal sends. This doesn't cover
    Alt-Backspace.
15. ↓ never rings a lead, however slowly it arrives.

## Other rules
Rows:
- Every change swaps at least one pair, so the shortest composition has two changes.
- Choosing a swap drops any chosen swap that shares a bell with it. Ringing a lead or making a fold
  drops them all, and accepting a method drops none.
- Ringing the opening row again ends the composition. A swap, a lead, f and m are then refused.
- "Every row from here has been rung" shows exactly when the bells aren't home and no change can be
  rung, though the status line gives way to a fold that's being chosen or a key that was refused.

Folds:
- A passage to fold always ends at the latest row. It may hold whole blocks and leads, but not part
  of one. Its count includes the first time through, and is at least 2.
- Moving a fold's first row sets its count back to 2, and a key that leaves that row where it is
  keeps the count. The count stops at the first that's refused.
- While a fold is being chosen, the keys that swap, ring leads, undo, put back, save and set the
  method do nothing.
- A fold is taken whole or not at all, and can't pass through the opening row. Undoing it leaves its
  passage, rung once.

Methods:
- In place notation, spare spaces are ignored, but a dot has to have a change on each side of it. A
  capital X isn't a change. A call can have a comma, as a lead can.
- A lead that reaches home partway stops there, keeping its letter. A fold's repeat of a lead can't
  do that, since a block is whole passages (rule 5), so that fold is refused.

Putting back:
- What's waiting for r doesn't limit a change of method, and Backspace never changes the method.
  When r refuses a lead that the method no longer has, it says why, and that lead and all that
  follows it keep waiting. A lead that came home only has to be the same as far as home. With
  nothing waiting, even at home, r says "There's nothing to put back."

Challenges:
- There are two kinds of simple path. The novice's bell keeps to a few neighboring places, or it
  plain hunts, going steadily to the back and the front with two rows at each end.
- A goal that's missed doesn't stop the ringing, or the saving. At home the status line says that
  it was missed, and ends "Saved as …" while the composition is saved, or else "Backspace undoes."
- A challenge's tick comes from any saved composition that solves it, even one made in free ringing.
  Such a composition opens beside the last challenge in the list that it solves, with no calling.

The book:
- A saved name is trimmed, can't be blank, and can't be exactly the same as another. Nothing in the
  program replaces or deletes a saved composition.
- A composition is saved with its method, unless it has no leads and still has the method that its
  board began with.
- A saved composition is looked for in the file again at s, Esc and q, but not at r. It stays saved
  only if the file has it under that name, with the same bells, rows, blocks and leads, and the same
  method as it was typed. Otherwise, or if the file can't be read, it's unsaved until it's saved
  again. The menu shows the book as it was last read or saved.
- If the disk fails at the very end of a save, it says "Not saved" although the file may have the
  composition. Its name is then taken.
- A book is damaged unless every step in it can be taken as written, though a step can list its
  pairs in any order. A composition that breaks a rule damages it, as do a bad method, a bad lead
  and leads with no method. The program then says so. At the start it exits with 1, and during play
  it refuses the save.

The screen and the keys:
- A lead's mark follows its last row's note. If there's no room there, it's above the row's number.
- Brackets push the bells to the right, so in a narrow window "Enlarge the window" can come and go
  as blocks are made or scrolled into view. A note that they leave no room for just ends in "…".
- Alt-[ and Alt-O are the same bytes as the start of ↓, so a B straight after either is ignored,
  even in a dialog's field.
