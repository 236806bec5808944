# Ringing the Changes

This is a bell tower puzzle for the terminal. Church bells are rung in a different order each time,
and a heavy bell can move only one place from one order to the next. You swap neighboring bells to
make each new order, and try to get back to the first without ringing any other twice. Every bell
leaves a trail in its own color.

Twelve challenges ask for pleasing orders, an exact length or a simple path for a novice. You can
also ring freely on three to eight bells, and save what you compose.

## Running it
You need the Stet toolchain, and a color terminal of at least 80 by 24. From this folder, run:

    stet build
    tmp/main

The program opens at its menu, where ↑ ↓ choose, ← → turn the page and Enter opens a board. Press ?
for help, or q to quit.

## Your first challenge
One order of the bells is a *row*, and the swaps that lead to the next row are a *change*. The
opening row, row 0, has the bells in order, and you're *home* when you ring it again. All that you
ring on the way is a *composition*, and its length is its number of changes.

1. At the menu, press Enter to open Look To. It asks for all six rows of three bells.
2. Press `1` to swap the first pair, and Enter to ring that row. Then press `2`. The chart shows the
   row that Enter would ring next:

           0    1  2  3  123
                 ╲╱   │
           1    2╱╲1  3  213
                │   ╲╱
        next    2  3╱╲1  231
        swap     1↔ 2↔

3. Press Enter, and then `1` Enter `2` Enter `1` Enter `2` Enter. The status line, which is below
   the chart, says "Solved! Home in 6 changes. Press s to save it."
4. Press `s` and Enter to save it, and Esc to go back to the menu. Look To now has a tick.

You can *fold* the latest rows into a *block* that repeats their changes, and its rows have to be
new too. To try that, press ↓ and Enter to open Upside Down. Ring two changes with `x` Enter `2`
Enter, and fold them with `f` → → Enter. That rings them four times in all, and solves it:

        0    1  2  3  4  1234
          ╭   ╲╱    ╲╱
        1 │  2╱╲1  4╱╲3  2143
          │  │   ╲╱   │
        2 │  2  4╱╲1  3  2413
          │  ┄┄┄┄┄┄┄┄┄┄  ×4 in all
        8 ╰  1  2  3  4  1234

Press `s`, Enter and Esc to save that too and go back to the menu.

## Methods
Ringers learn a pattern, which they call a *method*, so that they needn't remember every row. A
method has a *lead*, which is a run of changes that's rung again and again. It also has two *calls*,
the *bob* and the *single*, which vary a lead so as to reach other rows. A call replaces as many of
the lead's last changes as it has, and a lead with no call is *plain*. On any board, the capitals P,
B and S ring a plain, bob or single lead.

To ring all 720 rows of six bells, start at the menu's first page. Press → for Free ringing, ↓ three
times for Minor, and Enter. Then type `BPPPBBPPPP` `f` Enter `BPPPBBPPPS` `f` Enter. The status line
says "That's all! Home in 720 changes. Press s to save it."

A lead that would repeat a row is refused whole. The chart shows only a lead's last row, marked
plain, bob or single, until you press v. In free ringing, the side panel shows where each kind of
lead would end, as in "P 135264", "B home", or "S ✗ row 12" for the row that it would repeat. Below
that is the calling, which has a letter for each lead and a dot for each other change. If it's too
long, it shows "…" and its end.

Press m to set a method of your own, in which either call may be blank. A new board starts with:

| Bells | Lead | Bob | Single |
|-|-|-|-|
| 3 | 3.1 | | |
| 4 | x14x14,12 | 14 | |
| 5 | 5.1.5.1.5,125 | 145 | 123 |
| 6 | x16x16x16,12 | 14 | 1234 |
| 7 | 7.1.7.1.7.1.7,127 | 147 | 12347 |
| 8 | x18x18x18x18,12 | 14 | 1234 |

All three are written in place notation.
- A change lists, in rising order, the places that stay, and the rest swap in pairs. The first and
  last place are supplied where pairing needs them: on six bells, 4 means 14, and 3 means 36.
- x or - swaps every pair, on an even number of bells only.
- Dots or spaces separate changes, and are optional beside x or -.
- With one comma, each side is rung forwards and then backwards, without repeating its last change:
  x14,12 is x.14.x.12.

Anything else is refused, as is an empty lead, a change that swaps nothing, a call longer than the
lead, and a method that would alter a lead that's in the composition.

## The keys on a board
| Key | What it does |
|-|-|
| 1 to 7, or ← → and Space | Swaps a pair for the next row. Several pairs can swap at once |
| x | Swaps every pair. Pressed again, it leaves the first bell still |
| Enter | Rings the row |
| P, B, S | Rings a plain, bob or single lead of the method. These are capitals |
| m | Sets the method. Tab or ↑ ↓ move between its fields, Enter accepts and Esc cancels |
| Backspace or Ctrl-H | Clears the swaps, or takes back a row, a whole lead or a fold |
| r | Puts back the row, lead or fold that Backspace last took, and then the one before |
| f | Folds the latest rows into a block. ↑ ↓ choose its first row, and ← → how many times it's rung. Esc cancels |
| Home, End, Page Up, Page Down, in a fold | Moves its first row to row 0, to the last row that ↓ could reach, or as far as ten presses of ↑ or ↓ |
| v | Shows or hides the rows inside leads and those that blocks repeat |
| b | Follows one bell's trail, and then the next |
| ↑ ↓, Page Up, Page Down, Home, End | Scrolls, except while a fold is being chosen |
| s | Saves a finished composition. A saved solution ticks its challenge |
| ?, Esc, q | Shows help, goes to the menu, quits. Esc and q ask first if the rows aren't saved |
| Ctrl-C | Quits at once, even if the rows aren't saved |

What Backspace takes waits for r until you ring a row or a lead, make a fold or leave the board.
It's never saved, and Esc and q don't ask about it. If you change the method so that a waiting lead
would be different, r won't put that lead back until the method has it again. A saved composition
counts as saved again once all of it is back, with the method typed as it was saved.

## Where compositions are saved
The *book* is the file that has your saved compositions. It's changes/book.json, under
`$XDG_DATA_HOME`, `$LOCALAPPDATA` or `$HOME/.local/share`. The program uses the first of those
variables that's an absolute path, and passes over any other, such as `data` or an unexpanded
`~/.local/share`, as if it weren't set. If none is left, it says so and exits with 2. It never reads
or moves a book in a place that it passed over. The folder changes/ may be a link, but if book.json
is a link out of it, the program won't start.

## Small windows and slow links
If a board is too narrow for every bell of a row, its last line says "Enlarge the window to 80 by
24." in place of the key hints. The keys still work.

On a slow link, a key that the terminal sends as Esc and more bytes can arrive in pieces. If the
rest comes more than 50 ms after the Esc, that counts as Esc, so ↓ may cancel a fold or a dialog, or
act as Esc does on a board. But ↓ never rings a lead: a B that follows Esc and [, or Esc and O, with
no other key between, is ignored however late each comes. Only ↓ is guarded. Other keys' late bytes
count as typed, so another slow key, such as F1, can ring a lead, and a slow Page Up can choose
swap 5. A key that's typed within 50 ms of Esc is read as Alt with that key, so neither counts by
itself.

## What's proved
These rules hold for every composition, whether its rows were made by hand, by a lead, by a fold or
from a file. They're proved of the code behind the keys. That each key uses that code as it should,
and that the screen shows its answer, is only tested. The proofs don't rule out a panic.

Rows and folds:
- Every row has each bell exactly once, and no bell moves more than one place between rows.
- No row is rung twice, except the opening row at the very end.
- Until the bells are home, swapping any pairs that give a new row, or the opening one, is accepted.
- The bells count as stuck exactly when they aren't home and no change can be rung.
- A fold adds just its passage's changes, as many times as was asked. It's accepted whenever its
  rows keep those rules and it doesn't start inside a block or a lead.
- A block has its whole passage as many times as its count says, with the same leads each time. It
  never holds just part of another block, or of a lead.

Methods:
- Every lead has just its method's changes, with its call's in place of the last ones. It has all
  of them, unless the bells come home first. That still holds after a fold, an undo or a change of
  method. Which changes a piece of place notation stands for is only tested.
- A lead is accepted whenever the method has its call, and its rows keep the rules as far as home.
- Changing the method leaves the rows, leads and blocks alone. Any valid method is accepted if it
  has the same changes for each kind of lead that's been rung.

Refusing, undoing and putting back:
- A row, a lead, a fold or a method that's refused leaves the composition as it was.
- Undo after a row, a lead or a fold gives back just the rows, leads and blocks from before it.
- Putting back restores just the rows, leads, blocks and count by hand that undo took, however much
  else is waiting. It's refused only if nothing is waiting, or if a change of method has altered
  the lead that would come back.
- Putting back drops the chosen swaps and scrolls to the end. It leaves the method, the cursor, the
  followed bell and the hidden rows alone. If nothing comes back, only the status line changes.
- What's waiting to be put back always carries on from the rows that are on the board.

Challenges:
- A challenge counts as solved exactly when the bells are home and every goal is met: a length, a
  row, a novice's places, plain hunting, or a limit on the changes made by hand. A row adds one to
  that count, a lead adds its changes, and a fold adds none.

Saving and leaving:
- The book only holds finished compositions, each with a name of its own, and adding one leaves the
  others as they were. That a save gets the book safely into its file, with all that the file had
  before, is only tested.
- The text that's written for a book is accepted when it's read, and gives the same names, bells,
  rows, leads, blocks and methods as they were typed, in the same order.
- Any file that's accepted is read as written. No composition, method, row, lead or fold in it is
  skipped, changed or moved, and none is added.
- Saving is the only way that the program changes a file.
- The folder that's chosen for the book is an absolute path. Which variable it comes from, and that
  the book is then read and saved there, is only tested.
- Before leaving a board that has rows, the program either asks, or reads the file and finds that
  very composition under its saved name. That Esc and q leave this way, and that the answer is
  obeyed, is only tested. Ctrl-C never asks, and rows that are waiting to be put back don't count.

## What's only tested
Tests check each of these, but no proof covers them.
- That every challenge can be solved, by a solution that's typed in with the keys. The goals that
  each one sets, and the names of rows, are only checked against those solutions and a few examples.
- That place notation is read as described above, and that anything else is refused. Every set of
  places, and every text of up to five characters from a small alphabet, is compared with a plain
  model. The methods that boards start with are compared with their known lead ends.
- That the keys make the rows, leads, folds and methods that they should, and that a refused key, a
  cancelled fold, or a dialog that's refused or cancelled, leaves the composition and the chosen
  swaps alone. Drawn keys on three to eight bells are compared with a plain model.
- That r puts back one step at a time, and which keys forget what's waiting, against the same model.
  That a composition counts as saved again once it's back, and that a lead that came home is put
  back under a method that differs only after that, by examples.
- That Backspace does the same with either of its bytes, and that ↓ rings nothing wherever its bytes
  are held up, on every kind of screen and after drawn keys. That any other B rings, on every short
  run of the keys involved.
- That the book is under the first variable that's an absolute path, and that nothing is made
  anywhere else, for every mix of a few kinds of value.
- That no key but Ctrl-C leaves unsaved rows without asking. The whole program is sent every ASCII
  key except Ctrl-Z, with and without Alt, and some other keys, clicks and pastes.
- That the status line, s, Esc and q say truly what's saved, while the file is deleted, replaced,
  damaged or made unreadable.
- That the board shows the composition. The same tests read back its rows, trails, colors, brackets,
  counts, leads' marks, calling, goal marks and verdict, on screens 80 wide and 24 to 50 high. That
  includes where each lead would end, whether a goal is open, met or missed before the bells are
  home, and the message that they're stuck. Other sizes are only tested not to panic, and, at each
  width up to 80, to ask for a larger window exactly when a bell is hidden.
- That the bells' trails have different colors, on terminals of 16 colors or more.
- The menu and its ticks, the dialogs and the wording of refusals, by examples.
- That a save writes the old book and the new composition, and that those already saved survive a
  power cut, a full disk, any one disk call failing, and several copies saving at once. A damaged
  file is left alone. These use a simulated disk.
- Size. One script edits all 40,320 rows of eight bells in the built program, rings 5,040 changes
  in leads and 40,320 in one lead, takes those back and puts them back, and opens and adds to books
  with thousands of folds, leads or compositions.

## Where things are
`stet prove` proves the claims, and `stet test --scripts` runs the tests. SPEC.md is the brief, and
NOTES.md has the rules that must always hold and the smaller ones that aren't given here.

| Code in src/ (.stet) | What it has |
|-|-|
| row, touch, composition | The rules: rows and swaps, no repeats, and folds |
| notation, method, leads | Place notation, a method's lead and calls, and the leads in a composition |
| steps, put_back | Taking a composition apart into its steps, and making again what undo took |
| tunes, goal, challenge | Named rows, what can be asked for, and the challenges |
| book, storage | Saved compositions, and their file |
| app, board, folding | The state of the interface, and what the player can do to it |
| history | A board's composition, what's waiting for r, and its saved name |
| main, view, menu_view, help | Starting up, choosing the screen, the dialogs, the menu and the help |
| board_view, board_keys | A board's layout, and its keys |
| chart, side_panel, ribbon, styles | The trails, the panel beside them, its plait, and their colors |
| status, messages | The wording of the status line, the key hints and refusals |
| slow_arrow | Telling the B of a slow ↓ from the key for a bob |
| proofs/ | Lemmas, the rules about undo, putting back and exact leads, and what the saved steps mean |

A module's tests are beside it, so folding.tests has all the tests of a fold's keys. The other test
files are about a subject that spans modules, or are shared by the tests.

| Tests in src/ (.tests) | What they have |
|-|-|
| ringing_rows, ringing_leads, method_dialog | Ringing rows and leads, and setting a method |
| backspace, putting_back | Backspace, with either of its bytes, and r |
| saving, leaving | Saving, even while something else changes the file, and Esc and q |
| play | Whole games, compared with the model of the player |
| readme | The examples above |
| driver, keyboard | Typing keys and reading the screen, and the keys to type |
| words, moves | Compositions written as words, and moves to draw |
| model, player | Plain versions of the rules and the keys, for tests to compare with |
| game, screen | Comparing a board and its screen with those models |

src/main.fakes runs the real main on a fake terminal, and test/run.stet types into the built
program.
