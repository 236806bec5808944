# Ringing the Changes

A bell tower puzzle for the terminal. Swap neighboring bells to make each row, and get home to the
opening row without ringing any other twice. Every bell leaves a trail in its own color.

        0    1  2  3  4  1234
          ╭   \/    \/
        1 │  2/\1  4/\3  2143
          │  │   \/   │
        2 │  2  4/\1  3  2413
          │  ┄┄┄┄┄┄┄┄┄┄  ×4 in all
        8 ╰  1  2  3  4  1234

Twelve challenges ask for pleasing rows such as Queens, an exact length or a simple path for a
novice. You can also ring freely on three to eight bells.

## Playing
It needs a color terminal of at least 80 by 24.

    stet build
    tmp/main

| Key | What it does |
|-|-|
| 1 to 7, or ← → and Space | Swaps a pair for the next row. Several pairs can swap at once |
| x | Swaps every pair. Pressed again, it leaves the first bell still |
| Enter | Rings the row |
| Backspace | Clears the swaps, or takes back a row or a fold |
| f | Folds the latest rows into a block. ↑ ↓ choose its first row, and ← → how many times it's rung |
| v | Shows or hides the rows that blocks repeat |
| b | Follows one bell's trail, and then the next |
| ↑ ↓, Page Up, Page Down, Home, End | Scrolls |
| s | Saves a finished composition. A saved solution ticks its challenge |
| ?, Esc, q | Shows help, goes to the menu, quits |

To make the block above, open Upside Down and press `x` Enter `2` Enter `f` → → Enter.

Compositions are saved in changes/book.json, under `$XDG_DATA_HOME`, `$LOCALAPPDATA` or
`~/.local/share`.

## What's proved
These hold for every composition, whether its rows were made by hand, by a fold or from a file.
- Every row has each bell exactly once, and no bell moves more than one place between rows.
- No row is rung twice, except the opening row at the very end.
- Until the bells are home, swapping any pairs that give a new row, or the opening one, is accepted.
- A fold adds just its passage's changes, as many times as was asked.
- A row or a fold that's refused leaves the composition as it was.
- A challenge counts as solved exactly when the bells are home and every goal is met. That covers
  lengths, named rows and a novice's places. Whether a bell plain hunts, and the count of changes
  made by hand, are only tested.
- The book only holds finished compositions, and adding one to it leaves the others as they were.

## What's only tested
- That a fold which breaks no rule is accepted, and what undo takes back. Both are compared with a
  plain model.
- That every challenge can be solved.
- That a saved composition reads back the same, and that the file survives a power cut, a full disk
  and several copies saving at once.
- The keys, and all that's drawn. One test edits all 40,320 rows of eight bells in the built program.

Indexes and arithmetic that aren't proved are checked as the program runs.

## Where things are
| Files in src/ | What they have |
|-|-|
| row, touch, composition | The rules: rows and swaps, no repeats, and folds |
| tunes, goal, challenge | Named rows, what can be asked for, and the challenges |
| book, storage | Saved compositions, and their file |
| app, board, folding, messages | The state of the interface, and what the player can do to it |
| view, menu_view, board_view, help | The screens and their keys |
| chart, ribbon, styles | The trails, the plait and their colors |
