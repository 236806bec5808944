# Reviews

## 2027-01-09, at 6388514
One small bug. I found no lost composition, wrong row, panic or slow key.

### Bug: Backspace does nothing on a terminal where it sends Ctrl-H
- **Input.** Use a terminal whose Backspace key sends byte 0x08, with `stty erase ^H`. Open six
  bells in free ringing, and press P, P and Backspace.
- **Right answer.** "12 changes, 12 by hand". README.md says that Backspace takes back a lead, and
  asks only for a color terminal of 80 by 24. The same key does delete in the method dialog.
- **What it did.** It stayed at "24 changes, 24 by hand", and said nothing. It didn't clear a chosen
  swap either. No other key undoes, so such a player can't take back a row, even when stuck. Where
  Backspace sends 0x7F, as on most terminals, it works.

### For the owner to decide
I saw each of these. README.md or NOTES.md allows them, but they could hurt a player.
1. **r can ask for a method that's no longer shown.** After P, Backspace and a change to Cambridge,
   r says to "change the method back first", but m shows only the new method. A player who typed
   the old one has to remember it to get the leads back. This bears on the open question in NOTES.md.
2. **"Saved as" can be untrue after r.** Save, press Backspace, delete book.json and press r. The
   status line says "Saved as Minimus." q still asks before leaving, but Ctrl-C doesn't.
3. **A space in the method makes a composition unsaved.** Save, press Backspace, add a space to the
   lead with m, and press r. All of it is back, but it says "Press s to save it." The ticket says
   that it counts as saved again. Saving it makes a second copy, which the program can't delete.
4. **One bad composition stops the whole game.** With two of the same name in book.json, or with
   book.json linked out of its folder, the program exits with 1 until the file is mended by hand.
   For the link, the message tells the player to edit package.stet.

### What I tried
All of it was in the built program, on a terminal.
- 150 random games of 250 moves on three to eight bells, against a model written for this review.
  They had about 1,200 folds, 1,200 changes of method, 3,400 things put back and 240 saves. The
  counts, next row, calling, lead ends, "Saved as" and saved steps always agreed.
- Books that were empty, cut short, doubled or had unknown or repeated fields. Each was refused.
  Books that were linked, or shrunk, deleted or damaged during play, and two copies saving one name
  at once.
- Names that were blank, wide or 5,000 characters long, or had control characters. Pastes on the
  board, a key straight after Esc, and windows from 1 by 1 to 300 by 100.
- 5,040 rows rung by hand, taken back and put back, at about 1 ms a key. A pasted lead of 40,320
  changes. Books of 10,000 short compositions, or 30 of 40,320 rows, opened in under a second.

I didn't try a failing disk or a power cut.
