# Reviews

## 2027-01-09, at 6388514
One small bug. I found no lost composition, wrong row, panic or slow key.

### Bug: Backspace does nothing on a terminal where it sends Ctrl-H
- **Input.** Use a terminal whose Backspace key sends byte 0x08, with `stty erase ^H`. Open six
  bells in free ringing, and press P, P and Backspace.
- **Right answer.** "12 changes, 12 by hand". README.md says that Backspace takes back a lead, and
  asks only for a color terminal of 80 by 24. The same key does delete in the method dialog.
- **What it did.** It stayed at "24 changes, 24 by hand", and said nothing. It didn't clear a chosen
  swap either. No other key undoes, so such a player can't take back a row, even when stuck. Where
  Backspace sends 0x7F, as on most terminals, it works.

### For the owner to decide
I saw each of these. README.md or NOTES.md allows them, but they could hurt a player.
1. **r can ask for a method that's no longer shown.** After P, Backspace and a change to Cambridge,
   r says to "change the method back first", but m shows only the new method. A player who typed
   the old one has to remember it to get the leads back. This bears on the open question in NOTES.md.
2. **"Saved as" can be untrue after r.** Save, press Backspace, delete book.json and press r. The
   status line says "Saved as Minimus." q still asks before leaving, but Ctrl-C doesn't.
3. **A space in the method makes a composition unsaved.** Save, press Backspace, add a space to the
   lead with m, and press r. All of it is back, but it says "Press s to save it." The ticket says
   that it counts as saved again. Saving it makes a second copy, which the program can't delete.
4. **One bad composition stops the whole game.** With two of the same name in book.json, or with
   book.json linked out of its folder, the program exits with 1 until the file is mended by hand.
   For the link, the message tells the player to edit package.stet.

### What I tried
All of it was in the built program, on a terminal.
- 150 random games of 250 moves on three to eight bells, against a model written for this review.
  They had about 1,200 folds, 1,200 changes of method, 3,400 things put back and 240 saves. The
  counts, next row, calling, lead ends, "Saved as" and saved steps always agreed.
- Books that were empty, cut short, doubled or had unknown or repeated fields. Each was refused.
  Books that were linked, or shrunk, deleted or damaged during play, and two copies saving one name
  at once.
- Names that were blank, wide or 5,000 characters long, or had control characters. Pastes on the
  board, a key straight after Esc, and windows from 1 by 1 to 300 by 100.
- 5,040 rows rung by hand, taken back and put back, at about 1 ms a key. A pasted lead of 40,320
  changes. Books of 10,000 short compositions, or 30 of 40,320 rows, opened in under a second.

I didn't try a failing disk or a power cut.

## 2027-01-09, a second look, at 4ca8ad9
I found no new bug. The code is as it was for the review above, and its Ctrl-H bug is still there.

### For the owner to decide
I saw each of these. None breaks a rule in SPEC.md, README.md or NOTES.md, but they could hurt a
player.
1. **Folding the end of a long composition takes a key for every row or lead before it.** f starts
   at row 0, and only ↓ moves on. With 718 rows made by hand, choosing the last two took 716
   presses. ↑ doesn't wrap round, and End and Page Down do nothing there.
2. **A saved near miss comes back without its challenge.** In Look To, press 1, Enter, 1, Enter, and
   save. It says that a goal was missed. Opened from the menu, it's still titled Look To, but it's in
   free ringing with no goals, and says "That's all!" It rightly earns no tick. A player who saved
   it to improve later can't see what's missing.
3. **On a slow link, ↓ can ring a bob.** A terminal sends ↓ as Esc, [ and B. On six bells, press PPP,
   Backspace, f and ↓, with the last two bytes 70 ms late. The fold is cancelled and a bob is rung,
   so the lead that was waiting for r is lost. At 40 ms it works. I made the delay myself. This is
   the other side of the 50 ms rule in NOTES.md.
4. **A relative `$XDG_DATA_HOME` gives each working folder its own book.** With it set to an
   unexpanded `~/.local/share`, a save made a folder called `~` where the game was started. Started
   elsewhere, the game said "Nothing is saved yet." The XDG convention is to ignore a relative path.
5. **A save that fails at its last sync can't be tried again under its name.** As NOTES.md warns, it
   says "Not saved" though the file has the composition. Enter then says "That name is taken.", and
   q still asks. Nothing is lost, but another name would make a copy that the program can't delete.

### What I tried
All of it was in the built program, on a terminal.
- 240 random games over the twelve challenges, on screens from 80 by 24 to 211 by 67, against a model
  written for this review. They had about 3,000 folds and 3,200 saves. The chart's rows, goal marks,
  counts, verdicts and ticks after a restart always agreed. A near miss of each challenge got no tick.
- A failing disk: 122 runs set to fail a system call, or to kill the program at one, while starting
  or saving. The older composition always survived, "Saved as" was always true, and the next save
  worked and left no stray file. Also a limit on file size, and a copy that stalled while saving.
- Data folders that were unset, blank, missing, linked or not UTF-8, or were moved or deleted during
  play. Escape codes in a book's names didn't reach the terminal.
- Function, keypad and modified keys as several terminals send them, mouse reports in three
  encodings, clicks in the menu and dialogs, Ctrl-Z and resizing in a dialog, signals and a hangup.
- Plain courses of Grandsire, Stedman, Erin, Kent, Little Bob, Cambridge and Bristol, and 120s of
  Grandsire and Plain Bob Doubles. Each came home at its known length.
- Choosing a fold among 40,318 rows, at about 2 ms a key.

I didn't try a real power cut, or any system but Linux.
