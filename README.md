# Ringing the Changes

A bell tower puzzle for the terminal. Swap neighboring bells to make each row, and get home to the
opening row without ringing any other twice. Every bell leaves a trail in its own color.

        0    1  2  3  4  1234
          ╭   \/    \/
        1 │  2/\1  4/\3  2143
          │  │   \/   │
        2 │  2  4/\1  3  2413
          │  ┄┄┄┄┄┄┄┄┄┄  ×4 in all
        8 ╰  1  2  3  4  1234

Twelve challenges ask for pleasing rows such as Queens, an exact length or a simple path for a
novice. You can also ring freely on three to eight bells, and ring a method a lead at a time on any
board.

## Playing
It needs a color terminal of at least 80 by 24. If a board is too narrow for every bell of a row,
its last line says "Enlarge the window to 80 by 24." in place of the key hints. The keys still work.

    stet build
    tmp/main

| Key | What it does |
|-|-|
| 1 to 7, or ← → and Space | Swaps a pair for the next row. Several pairs can swap at once |
| x | Swaps every pair. Pressed again, it leaves the first bell still |
| Enter | Rings the row |
| P, B, S | Rings a plain, bob or single lead of the method. These are capitals |
| m | Sets the method. Tab or ↑ ↓ move between its fields, Enter accepts and Esc cancels |
| Backspace or Ctrl-H | Clears the swaps, or takes back a row, a whole lead or a fold |
| r | Puts back the row, lead or fold that Backspace last took, and then the one before |
| f | Folds the latest rows into a block. ↑ ↓ choose its first row, and ← → how many times it's rung. Esc cancels |
| Home, End, Page Up, Page Down, in a fold | Moves its first row to row 0, to the last row that ↓ could reach, or as far as ten presses of ↑ or ↓ |
| v | Shows or hides the rows inside leads and those that blocks repeat |
| b | Follows one bell's trail, and then the next |
| ↑ ↓, Page Up, Page Down, Home, End | Scrolls, except while a fold is being chosen |
| s | Saves a finished composition. A saved solution ticks its challenge |
| ?, Esc, q | Shows help, goes to the menu, quits. Esc and q ask first if the rows aren't saved |
| Ctrl-C | Quits at once, even if the rows aren't saved |

To make the block above, open Upside Down and press `x` Enter `2` Enter `f` → → Enter.

What Backspace takes waits for r until you ring a row or a lead, make a fold or leave the board. It's
never saved. If you change the method so that a waiting lead would be different, r won't put that
lead back until the method has it again. A saved composition counts as saved again once all of it
is back, with the method typed as it was saved.

On a slow link, a key that the terminal sends as Esc and more bytes can arrive in pieces. If the
rest comes more than 50 ms after the Esc, that counts as Esc, so ↓ may cancel a fold or a dialog, or
act as Esc does on a board. But ↓ never rings a lead: a B that follows Esc and [, or Esc and O, with
no other key between, is ignored however late each comes. Only ↓ is guarded. Other keys' late bytes
count as typed, so another slow key, such as F1, can ring a lead, and a slow Page Up can choose swap
5. A key that's typed within 50 ms of Esc is read as Alt with that key, so neither counts by itself.

Compositions are saved in changes/book.json, under `$XDG_DATA_HOME`, `$LOCALAPPDATA` or
`$HOME/.local/share`. The program uses the first of those variables that's an absolute path, and
passes over any other, such as `data` or an unexpanded `~/.local/share`, as if it weren't set. If
none is left, it says so and exits with 2. It never reads or moves a book in a place that it passed
over. The folder changes/ may be a link, but if book.json is a link out of it, the program won't
start.

## Methods
A method has a Lead, which is a run of changes, and two calls, Bob and Single. A call replaces as
many of the lead's last changes as it has, and may be blank. A new board starts with:

| Bells | Lead | Bob | Single |
|-|-|-|-|
| 3 | 3.1 | | |
| 4 | x14x14,12 | 14 | |
| 5 | 5.1.5.1.5,125 | 145 | 123 |
| 6 | x16x16x16,12 | 14 | 1234 |
| 7 | 7.1.7.1.7.1.7,127 | 147 | 12347 |
| 8 | x18x18x18x18,12 | 14 | 1234 |

All three are written in place notation.
- A change lists, in rising order, the places that stay, and the rest swap in pairs. The first and
  last place are supplied where pairing needs them: on six bells, 4 means 14, and 3 means 36.
- x or - swaps every pair, on an even number of bells only.
- Dots or spaces separate changes, and are optional beside x or -.
- With one comma, each side is rung forwards and then backwards, without repeating its last change:
  x14,12 is x.14.x.12.

Anything else is refused, as is an empty lead, a change that swaps nothing, a call longer than the
lead, and a method that would alter a lead that's in the composition.

A lead that would repeat a row is refused whole. The chart shows only a lead's last row, marked
plain, bob or single, until you press v. In free ringing, the side panel shows where each kind of
lead would end, as in "P 135264", "B home", or "S ✗ row 12" for the row that it would repeat. Below
that is the calling, which has a letter for each lead and a dot for each other change. If it's too
long, it shows "…" and its end.

To ring all 720 rows of six bells, type `BPPPBBPPPP` `f` Enter `BPPPBBPPPS` `f` Enter.

## What's proved
These rules hold for every composition, whether its rows were made by hand, by a lead, by a fold or
from a file. They're proved of the code behind the keys. That each key uses that code as it should,
and that the screen shows its answer, is only tested. The proofs don't rule out a panic.

Rows and folds:
- Every row has each bell exactly once, and no bell moves more than one place between rows.
- No row is rung twice, except the opening row at the very end.
- Until the bells are home, swapping any pairs that give a new row, or the opening one, is accepted.
- The bells count as stuck exactly when they aren't home and no change can be rung.
- A fold adds just its passage's changes, as many times as was asked. It's accepted whenever its
  rows keep those rules and it doesn't start inside a block or a lead.
- A block has its whole passage as many times as its count says, with the same leads each time. It
  never holds just part of another block, or of a lead.

Methods:
- Every lead has just its method's changes, with its call's in place of the last ones. It has all
  of them, unless the bells come home first. That still holds after a fold, an undo or a change of
  method. Which changes a piece of place notation stands for is only tested.
- A lead is accepted whenever the method has its call, and its rows keep the rules as far as home.
- Changing the method leaves the rows, leads and blocks alone. Any valid method is accepted if it
  has the same changes for each kind of lead that's been rung.

Refusing, undoing and putting back:
- A row, a lead, a fold or a method that's refused leaves the composition as it was.
- Undo after a row, a lead or a fold gives back just the rows, leads and blocks from before it.
- Putting back restores just the rows, leads, blocks and count by hand that undo took, however much
  else is waiting. It's refused only if nothing is waiting, or if a change of method has altered
  the lead that would come back.
- Putting back drops the chosen swaps and scrolls to the end. It leaves the method, the cursor, the
  followed bell and the hidden rows alone. If nothing comes back, only the status line changes.
- What's waiting to be put back always carries on from the rows that are on the board.

Challenges:
- A challenge counts as solved exactly when the bells are home and every goal is met: a length, a
  row, a novice's places, plain hunting, or a limit on the changes made by hand. A row adds one to
  that count, a lead adds its changes, and a fold adds none.

Saving and leaving:
- The book only holds finished compositions, each with a name of its own, and adding one leaves the
  others as they were. That a save gets the book safely into its file, with all that the file had
  before, is only tested.
- The text that's written for a book is accepted when it's read, and gives the same names, bells,
  rows, leads, blocks and methods as they were typed, in the same order.
- Any file that's accepted is read as written. No composition, method, row, lead or fold in it is
  skipped, changed or moved, and none is added.
- Saving is the only way that the program changes a file.
- The folder that's chosen for the book is an absolute path. Which variable it comes from, and that
  the book is then read and saved there, is only tested.
- Before leaving a board that has rows, the program either asks, or reads the file and finds that
  very composition under its saved name. That Esc and q leave this way, and that the answer is
  obeyed, is only tested. Ctrl-C never asks, and rows that are waiting to be put back don't count.

## What's only tested
- That every challenge can be solved, by a solution that's typed in with the keys. The goals that
  each one sets, and the names of rows, are only checked against those solutions and a few examples.
- That place notation is read as described above, and that anything else is refused. Every set of
  places, and every text of up to five characters from a small alphabet, is compared with a plain
  model. The methods that boards start with are compared with their known lead ends.
- That the keys make the rows, leads, folds and methods that they should, and that a refused key, a
  cancelled fold, or a dialog that's refused or cancelled, leaves the composition and the chosen
  swaps alone. Drawn keys on three to eight bells are compared with a plain model.
- That r puts back one step at a time, and which keys forget what's waiting, against the same model.
  That a composition counts as saved again once it's back, and that a lead that came home is put back
  under a method that differs only after that, by examples.
- That Backspace does the same with either of its bytes, and that ↓ rings nothing wherever its bytes
  are held up, on every kind of screen and after drawn keys. That any other B rings, on every short
  run of the keys involved.
- That the book is under the first variable that's an absolute path, and that nothing is made
  anywhere else, for every mix of a few kinds of value.
- That no key but Ctrl-C leaves unsaved rows without asking. The whole program is sent every ASCII
  key except Ctrl-Z, with and without Alt, and some other keys, clicks and pastes.
- That the status line, s, Esc and q say truly what's saved, while the file is deleted, replaced,
  damaged or made unreadable.
- That the board shows the composition. The same tests read back its rows, trails, colors, brackets,
  counts, leads' marks, calling, goal marks and verdict, on screens 80 wide and 24 to 50 high. That
  includes where each lead would end, whether a goal is open, met or missed before the bells are
  home, and the message that they're stuck. Other sizes are only tested not to panic, and, at each
  width up to 80, to ask for a larger window exactly when a bell is hidden.
- That the bells' trails have different colors, on terminals of 16 colors or more.
- The menu and its ticks, the dialogs and the wording of refusals, by examples.
- That a save writes the old book and the new composition, and that those already saved survive a
  power cut, a full disk, any one disk call failing, and several copies saving at once. A damaged
  file is left alone. These use a simulated disk.
- Size. One script edits all 40,320 rows of eight bells in the built program, rings 5,040 changes
  in leads and 40,320 in one lead, takes those back and puts them back, and opens and adds to books
  with thousands of folds, leads or compositions.

## Where things are
| Files in src/ | What they have |
|-|-|
| row, touch, composition | The rules: rows and swaps, no repeats, and folds |
| notation, method, leads | Place notation, a method's lead and calls, and the leads in a composition |
| put_back | Making again what undo took |
| tunes, goal, challenge | Named rows, what can be asked for, and the challenges |
| book, storage | Saved compositions, and their file |
| app, board, folding, messages | The state of the interface, and what the player can do to it |
| view, menu_view, board_view, help | The screens and their keys |
| slow_arrow | Telling the B of a slow ↓ from the key for a bob |
| chart, ribbon, styles | The trails, the plait and their colors |
| proofs/ | Lemmas, the rules about undo, putting back and exact leads, and what the saved steps mean |
| model, player (.tests) | Plain versions of the rules and the keys, for tests to compare with |
| play, screen, moves (.tests) | Typing at a board, reading its screen back, and moves to try |
| methods_in_play (.tests) | Examples of ringing, changing and saving methods with the keys, and of r |
| saving (.tests) | Saving and leaving while something else changes the file |
