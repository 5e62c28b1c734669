# Mirror Branch Checker
Compares the left-to-right and right-to-left branches of Python layout code, and finds the margin, sign or arrow that someone forgot to mirror. It parses the code with Python's `ast` module, and never runs it.

Building needs Python 3.11 or later, and a C compiler. The program needs the folder tmp/main.foreign beside it.

    stet build
    tmp/main examples/toolbar.py

```text
examples/toolbar.py:10: this wasn't mirrored
  ltr:      icon.image = "arrow_back.png"  # line 17
  rtl:      icon.image = "arrow_back.png"
  expected: icon.image = "arrow_forward.png"
examples/toolbar.py:13: this wasn't mirrored
  ltr:      title.x = icon.x + icon.width + gap  # line 20
  rtl:      title.x = icon.x + icon.width + gap
  expected: title.x = icon.x - gap - title.width
examples/toolbar.py:22: this has no counterpart in the right-to-left branch at line 9
  found:    title.margin_right = 12
  expected: title.margin_left = 12
3 problems in 2 pairs of branches, in 1 file.
```
Give it any number of files or folders. It exits with 0 if all is well, 1 if it found problems, and 2 if something couldn't be checked.

## What it compares
A pair is two branches that are chosen by a test such as `self.is_rtl`, `direction == "ltr"` or `lang == "he"`. They can be the arms of an `if` or a `match`, two `if`s in a row, an early return and what follows it, `a if rtl else b`, or functions such as `place_ltr` and `place_rtl`.

Names say how each value is mirrored.

| | Left to right | Right to left |
|-|-|-|
| Opposite words and arrows | `margin_left = 8` | `margin_right = 8` |
| An item's left edge | `icon.x = 8` | `icon.x = width - icon.width - 8` |
| A side | `icon.left = row.left + 8` | `icon.right = row.right - 8` |
| A step | `x += gap` | `x -= gap` |
| An offset | `shadow.offset_x = 2` | `shadow.offset_x = -2` |
| Anything vertical | `icon.y = top + 4` | `icon.y = top + 4` |

Steps may be split or moved, as long as they add up to mirror images. These loops agree, and each line between the steps is judged by the value that `x` has there.

```python
for tab in tabs:             for tab in tabs:
    tab.x = x                    x -= tab.width
    if tab.selected:             tab.x = x
        line.x = x               if tab.selected:
    x += tab.width + gap             line.x = x + tab.width - line.width
                                 x -= gap
```

## Marking code
Put one of these at the end of a line, or on the line above it.
- `# mirror: fixed` in a branch says that the statement is the same in both. On an assignment outside the branches, it fixes that item in the whole file.
- `# mirror: ignore` skips a statement that's meant to differ, or on the `if` line, the whole pair.

## The table
`tmp/main --print-table` prints the built-in table, with comments on each part. A table of your own adds to it and overrides it:

    printf 'prev next\nfixed: title\ncontainer: panel.width\n' > my.table
    tmp/main --table my.table examples

That makes `prev` and `next` opposites, fixes `title`, and names a width that items are placed in. `back back` leaves a word without an opposite, `keep: back_link` leaves one name alone, and `distance: left right` suits a toolkit in which those are distances from the sides, as in CSS.

## What's proved and what's tested
Proved, for every input:
- Whatever the table says, the opposite of a word's opposite is that word.
- An assignment, `+=` or `-=` to a vertical position or a fixed item is its own mirror image. Telling from a name that it's one of those is only tested.
- Two matched statements that are the same never disagree if either is marked as fixed.
- Aligning two blocks gives no statement two counterparts, and one that gets none is listed as missing unless it's marked `ignore`. What follows is only tested: steps that add up to mirror images are taken out, the rest is aligned again, and that list is printed.
- The Stet code writes no file and starts no program. The Python half runs in a sandbox that's granted no folder.

Only tested, on examples and on generated code:
- Mirroring twice gives back an equivalent of the original.
- Sums that differ only in the order of their terms agree, and simplifying keeps a sum's value.
- The expected code is the true mirror image. test/geometry.py has Python run it, and measures where the items land.
- Split or moved steps get no correct loop reported, hide no mistake, and leave the expected code right on its line. test/loops.py has Python run made-up loops to check those three.
- Finding the branches and the marks, choosing which statements to match, and reporting files that can't be checked.

[NOTES.md](NOTES.md) has the finer rules.
