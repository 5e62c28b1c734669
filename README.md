# Mirror Branch Checker
An app that's laid out in both English and Hebrew often has a branch of code for each, and the two slowly drift apart. This command compares the left-to-right and right-to-left branches of Python layout code. It finds the margin, sign or arrow that someone forgot to mirror, and shows the line that it expected. It parses the code with Python's `ast` module, and never runs it.

## Running it
Building needs Python 3.11 or later, and a C compiler. The program needs the folder tmp/main.foreign beside it.

    stet build
    tmp/main examples/toolbar.py

```text
examples/toolbar.py:10: this wasn't mirrored
  ltr:      icon.image = "arrow_back.png"  # line 17
  rtl:      icon.image = "arrow_back.png"
  expected: icon.image = "arrow_forward.png"
examples/toolbar.py:13: this wasn't mirrored
  ltr:      title.x = icon.x + icon.width + gap  # line 20
  rtl:      title.x = icon.x + icon.width + gap
  expected: title.x = icon.x - gap - title.width
examples/toolbar.py:22: this has no counterpart in the right-to-left branch at line 9
  found:    title.margin_right = 12
  expected: title.margin_left = 12
3 problems in 2 pairs of branches, in 1 file.
```
Give it any number of files or folders. It exits with 0 if all is well, 1 if it found problems, and 2 if something couldn't be checked or its output was lost. It may also print notes, on lines that it couldn't compare. Those don't change the exit code.

It goes by names, so it can miss a mistake or give wrong advice. [Limits](#limits) says where.

## What it compares
A pair is two branches that are chosen by a test such as `self.is_rtl`, `direction == "ltr"` or `lang == "he"`. They can be the arms of an `if` or a `match`, two `if`s in a row, an early return and what follows it, `a if rtl else b`, or functions such as `place_ltr` and `place_rtl`. The default values of two such functions' parameters are compared too, where either has an arrow, an opposite word or a style's four values.

The left-to-right branch is taken to be right, and its names say how each value is mirrored. Here `width` is that of the container. Arithmetic is simplified before it's compared, so a sum's terms may be in any order.

| | Left to right | Right to left |
|-|-|-|
| Opposite words and arrows | `margin_left = 8` | `margin_right = 8` |
| A style's four sides | `"padding: 0 12px 0 4px"` | `"padding: 0 4px 0 12px"` |
| A style's four corners | `"border-radius: 8px 0 0 4px"` | `"border-radius: 0 8px 4px 0"` |
| An item's left edge | `icon.x = 8` | `icon.x = width - icon.width - 8` |
| A side | `icon.left = row.left + 8` | `icon.right = row.right - 8` |
| An element of a list of positions | `col_x[i] = 8` | `col_x[i] = width - 8` |
| A call that returns the next position | `x = draw_ltr(word, x)` | `x = draw_rtl(word, x)` |
| The same, and a step | `x = draw_ltr(word, x) + gap` | `x = draw_rtl(word, x) - gap` |
| A rounded position | `icon.left = ceil(a.right + 4)` | `icon.right = floor(a.left - 4)` |
| The furthest of several | `x = max(k.right for k in kids)` | `x = min(k.left for k in kids)` |
| Flags and corners | `Qt.AlignLeft + Qt.AlignTop`, `LEFT_TOP` | `Qt.AlignRight + Qt.AlignTop`, `RIGHT_TOP` |
| A step | `x += gap` | `x -= gap` |
| An offset | `shadow.offset_x = 2` | `shadow.offset_x = -2` |
| Anything vertical | `icon.y = top + 4` | `icon.y = top + 4` |

A width may be a call, such as `icon.width()` or `icon.get_width()`. Where `icon.move(x, y)` allows for a width, it's the icon's, and never a neighbor's.

A style's four values are its top, right, bottom and left, so the second and the fourth trade places. That goes for `padding`, `margin`, `border-width`, `border-color` and the rest, anywhere in a string. `calc(1em + 2px)` is one value, and `!important` stays last. Four values that are neither sides nor corners stay where they are, as in `font: bold 12px Noto Sans`.

Steps may be split or moved, as long as they add up to mirror images. These loops agree, and each line between the steps is judged by the value that `x` has there.

```python
for tab in tabs:             for tab in tabs:
    tab.x = x                    x -= tab.width
    if tab.selected:             tab.x = x
        line.x = x               if tab.selected:
    x += tab.width + gap             line.x = x + tab.width - line.width
                                 x -= gap
```

A `break` or a `return` may come between the steps, unless `x` may be read afterward, before it's set afresh. A cursor that outlives the function, such as `self.x`, counts as read.

Where a loop places its item by assignment, as these do, a bare `x` in a call that doesn't mention the item is a point. So beside `tab.x = x`, `draw_separator(x)` has to become `draw_separator(x + tab.width)`.

A position that's set by `*=`, `/=`, `//=` or `%=`, or by a loop over `range`, can't be judged, and gets a note. It still needs a counterpart, and the loop's body is still compared.

## Overrides
A layout may be written once, and then changed by an `if` that has no `else`. The assignments, steps and calls just above that are its defaults, and it has to leave each at its mirror image. A new value, a flip or a swap will do. The override in examples/header.py has three mistakes.

```python
icon.x = 8
icon.image = "arrow_back.png"
title.x = icon.x + icon.width + gap
title.margin_left = 12
if self.is_rtl:
    icon.x = self.width - icon.width - 8
    title.x = self.width - title.x
    title.margin_right = 12
```

    tmp/main examples/header.py

```text
examples/header.py:2: this has no counterpart in the right-to-left branch at line 5
  found:    icon.image = "arrow_back.png"
  expected: icon.image = "arrow_forward.png"
examples/header.py:4: this isn't undone in the right-to-left branch at line 5
  found:    title.margin_left = 12
  expected: title.margin_left = 0
examples/header.py:7: this doesn't flip to the mirror image
  found:    title.x = self.width - title.x
  expected: title.x = self.width - title.width - title.x
3 problems in 1 pair of branches, in 1 file.
```
Add the missing lines at the end of the override, in the report's order. If one of its lines is placed by a missing one, put that before it.

A local variable that another line reads is a helper, and needn't be replaced. A flip is judged even with no default, or inside a loop. Any other line that replaces nothing gets a note, and so does one like `text = get_display(text)`. An `if` that neither replaces nor flips anything isn't a pair, and just gets a note.

## Marking code
Put one of these at the end of a line, or on the line above it. A comment on a line by itself is a mark only if it begins with one.
- `# mirror: fixed` in a branch says that the statement is the same in both, so it's reported if it was mirrored anyway. On an assignment outside the branches, such as an override's default, it fixes that item in the whole file, and any call that's given the item.
- `# mirror: ignore` skips a statement that's meant to differ, or on the `if` line, the whole pair. On a default, or on what replaces it, it skips both.

## The table
`tmp/main --print-table` prints the built-in table, with comments on each part. A table of your own adds to it and overrides it:

    printf 'prev next\nfixed: title\ncontainer: panel.width\n' > my.table
    tmp/main --table my.table examples

That makes `prev` and `next` opposites, fixes `title`, and names a width that items are placed in. `back back` leaves a word without an opposite, `keep: back_link` leaves one name alone, and `distance: left right` suits a toolkit in which those are distances from the sides, as in CSS.

## Limits

### Mistakes that can pass
These can pass with no note:
- A bare `x` or `x - tab.width` at the wrong edge, in a tuple or not, in a call that mentions the item, in a vertical value, or where no loop places the item by assignment. Writing `x=x`, or a `values:` line in the table, settles which edge it is.
- A fixed line that reads `x` between split steps.
- A copy of a y that's worked out from x, such as `y = 4 if x > 100 else 0`.
- A line that its names don't explain, such as `z = x * zoom`, or `icon.set_x(width - 8)` if the pair never mentions the icon's width.
- `draw(icon)` before the icon is placed. So can a line that reads one side of an item and has moved before the line that sets another, as in `title.right = icon.left - 4` before `icon.right = width - 8`.
- A swap that's wrongly written as two assignments, such as `a.right = b.right` and then `b.right = a.right`.
- Strings or lists that are joined in another order, such as `last + first` for `first + last`, since they're taken for sums.
- `icon.right = START_X` for `icon.left = START_X`, since that name may be mirrored already.
- A position that depends on the rounding of `// 2`, as the column `i - i // 2 * 2` does.
- A copy of any value in a call that's given a fixed item, or that has a mark on any of its lines. A mark on `self.title` also covers every class in its file.
- A copy of a position or a side that the table doesn't name. Examples are `screen.blit(img, (8, 4))`, `Rect((8, 4), (40, 9))`, `QRectF`, `QMargins`, `QPoint`, `t.pos[0] = 8`, `[t.x, t.y] = [8, 4]`, `for x in (8, 48)`, `grid(column=0)`, `sticky=tk.W`, `sticky="nsw"` and `"‹"`.
- An opposite word in a string that has a Hebrew letter or a capitalized word, such as `'<p align="left">Your order from Acme</p>'`. So can one inside a vertical value, as in `self.bottom = Button(image=load("arrow_back.png"))`.
- A missing statement, if the other branch has an ignored one like it. An extra `if debug:  # mirror: ignore` hides a missing `if selected:`.
- A parameter's default that has no arrow, opposite word or style of four values, such as `x=0`.
- A copy of a declaration that has a placeholder, such as `padding: 0 {gap}px 0 4px` or `padding: 0 %dpx 0 4px`, or of values that have no property in their string, such as `"3 3 12 6"`.
- A copy of a shadow, such as `box-shadow: 2px 2px 4px black`, or of a radius with two values, such as `border-radius: 8px 0`.
- A copy of a style that's written as bytes, or of a declaration that follows a comment with a capitalized word.
- A style whose string is used by a method other than `format`, in a vertical value, as in `top = Bar("padding: 0 12px 0 4px".strip())`.

Some code isn't checked at all, and gets no note:
- `lang in RTL_LANGUAGES`, `getattr(self, "rtl", False)`, `self.rtl == 1` and `match self.is_rtl:` aren't taken for tests of the direction.
- Two classes such as `LtrLayout` and `RtlLayout` don't make a pair. Nor does `place` beside `place_rtl`, or a dict with the keys `"ltr"` and `"rtl"`.
- A folder with no `.py` file passes.
- If `--table` is given twice, the first table is dropped, so a mistake that only it would catch passes.

In an override, these can pass too:
- Anything on a line that gets a note, or in a value that goes through one, as in `x = snap(x)`.
- Every forgotten default, if the override replaces and flips nothing, or has a loop or another block in it. So can one that's above a statement of another kind.
- A helper that's also used after the override. That includes `icon = Icon("back.png")`, if the next line sets `icon.x`.
- A forgotten `caret_x = x`, where the pair doesn't set `x`, since that may be mirrored already.
- A flip of something that was mirrored already, such as the pointer's position, or an item that an earlier loop has flipped.
- A margin that's set by a call and isn't undone, and two mirrored calls in the wrong order. What a call changes isn't followed.
- A default whose spelling is used again for something else, such as `label.x` after another `label = Label()`, or `col_x[i]` after `i += 1`.
- A default that has `a if rtl else b` in it, and is worked out from something that the override then moves.
- `icon.left = 0` after `icon.right` is set, which is taken to clear that side.

### Known bugs
In these cases right code is reported, or the advice is wrong. Wrong advice often passes once it's written in, so read it first.
- An item that stretches to the far edge, as in `field.x = 40` and `field.width = width - field.x - 8`, is told two lines that each need the other first.
- `self.start_x`, `self.max_x`, `ball.pos_x` and the like are mirrored by a width that doesn't exist, such as `self.start_width`.
- A name such as `LEFT_PAD`, `self.time_left` or `back_icon` is turned into its opposite, even if that doesn't exist or nothing reads it.
- An item that's placed by one that's marked `fixed` inside a branch is sent off the screen. It's placed rightly if the mark is outside the branches.
- The container may be the wrong width, such as a local `width` that's really an item's, or a `screen.width` that's only tested.
- In `icon.place(x=8, anchor="w", width=40)`, both the anchor and the width are allowed for, so the item is off by its width.
- A side may be turned without the rest of its line. `r.moveLeft(8)` is told to be `r.moveRight(8)`, and it's the same with `get_rect(left=8)`, `place(relx=0.1, anchor="w")` and `min(kids, key=lambda k: k.left)`.
- `left, top, right, bottom = font.getbbox(text)` is told to exchange its sides.
- Things that aren't layout may be mirrored, as in `open(path, "w")`, `name.center(20, "*")`, `shutil.move(src, dst)`, `a.dpi_x = 96` and `"3 items left"`. So is the row in curses' `stdscr.move(y, x)`.
- Names that hold strings are rearranged like numbers, so `bar + a.ljust(n) + bar` is told to have `2 * bar`.
- A right translation is reported if its placeholders come in another order.
- The position in `max([k.right for k in kids] or [0])` is mirrored twice.
- Advice that brings in a width such as `mouse.width` makes that name an item, so it may not mirror back.

### Where it has to guess
**Items.** Before a dot, `w` is always an item. A name such as `focus_border`, `week_start` or `w2` is one if its function uses both its `.x` and its width. Otherwise its last word says what it is, as in `shadow_offset.x`. So a copy of `focus_border.x = 8` passes if the function never uses that width, and `shadow_offset` is taken for an item if it uses `shadow_offset.width`.

**Positions inside other expressions.** A position stays one through `ceil`, `floor`, `float`, `or`, an average, the `min` or `max` of a list or a generator, and as `b.topright[0]`. Around it, `min` trades with `max`, and `ceil` with `floor`.
- An average is `(a + b + c) // 3` with the count written as a number, `mean(…)`, or `sum(…)` divided by what's taken to be its count.
- A list has to be spelled out, filled in the branches, or named like `col_x`. A `*` or a `key=` isn't followed, and nor are other arithmetic functions, such as `abs` and `trunc`. A position inside those is still mirrored twice.
- In `saved or a.right`, a name that says nothing is taken to be mirrored already. A position that happens to be 0, and so is passed over, isn't allowed for.
- Where a position is set by a call that isn't arithmetic and is given a position, such as `lerp(a.right, b.right, t)`, the call is taken to return a point. That's wrong for one that returns a distance. If it's added to another position, or to another such call, it's taken for a distance, and so it is if it's first stored under a name that says nothing. The `0` in `lerp(0, a.right, t)` isn't mirrored.

**Drawing in a loop.** An `x` in a tuple that's passed to a call, as in `screen.blit(t.image, (x, y))`, is judged as if it were passed by itself. The right-to-left branch may draw at `x` after `x -= t.width`, or at `x - t.width` before the whole step. Nothing says which edge the call wants, so the wrong one may pass. An `x` in a list, or one with something added, is taken for a point.

**`self.x`.** Where a loop steps `self.x`, and the function has no container's width but `self.width`, it's a point, as `self.pen_x` is. So a sprite that moves itself in such a loop is taken for a cursor. And a cursor is taken for the left edge of `self` if the function has another of the table's widths, even a local `width`, or if its loop is in another function.

**Joined strings.** A declaration that ends with a bare number just before a `+`, as in `"padding: 0 12px 0 4" + unit`, counts as having a placeholder. So its copy passes, even if the number is `0` and no unit follows. A unit that's added on a later line isn't seen. Where an override forgets `self.css += "margin-left: 4px"`, and the earlier value is unknown, it's shown the mirrored line with a comment that says which values that needs. Names alone, as in `css += left_rule`, are taken for numbers unless the defaults set one to a string.

### Lines that are too large
A file is refused, with exit code 2, if a line of a pair:
- has more than 32 conditional expressions nested or chained, or as many `min`s and `max`es nested, or
- costs more than 10,000, and more than ten times its written size. Its cost is an estimate of how many names and numbers it has once it's mirrored and multiplied out, times the depth of its calls. Each further `floor`, `or` or the like that's nested around a position adds three to that depth.

So a margin may be a product of nine sums such as `(a + b)`, but not of ten. Code that's nested more than about 80 levels deep may be refused too.

## What's proved and what's tested
The proofs cover the Stet code, in every run that doesn't panic. They start from what the Python half hands over, so reading the code, and finding its pairs and marks, are only tested. So are the printed report and **whether the expected code is the true mirror image**. [Known bugs](#known-bugs) has cases where it isn't.

These are proved:
- **Opposites.** Whatever the table says, the opposite of a word's opposite is that word. Keeping or fixing a name never stops a second swap of its words from undoing the first. Swapping the words in a name or a string is otherwise only tested.
- **Sums.** A sum simplifies to the same thing whatever the order of its terms. That's for a sum by itself. One inside a call or a product is only tested, and so are a sum's mirror image and telling different sums apart.
- **Vertical.** Mirroring doesn't change an assignment, `+=` or `-=` to a name that ends with a vertical word, such as `icon.y`, if its value has just names, numbers and operators. That leaves out the container's width. Other names, such as `y_label`, and values that are passed to calls are only tested.
- **Fixed.** Mirroring doesn't change an assignment, `+=` or `-=` to a fixed item or a part of one, such as `self.logo.x`. Names such as `logo_x`, and which item a mark fixes, are only tested.
- **Lines that stay the same.** A line that's the same in both branches never disagrees with its counterpart if either is marked `fixed`. Nor does it if mirroring doesn't change it, unless it's between split steps.
- **Horizontal.** A name is never taken for vertical if it ends with a position word, such as `x`, or has no vertical word. A path such as `row.icon.x` is never taken for fixed unless one of its names begins with a fixed item's. Splitting a name into words is only tested.
- **Four values.** In the mirror image of four sides, the top and the bottom stay, and the left and the right trade places. Each of four corners trades with the one beside it. Finding the declarations, telling sides from corners and from other values, and writing them back into the string are only tested.
- **Nothing is overlooked in two branches.** Unless its file is refused, each pair that was found is checked. If its names can be read in several ways, it gets all the findings of one of them.
  - At any depth, each statement has one counterpart, or is marked `ignore`, or is listed as missing. Only unmarked steps, such as `x += gap`, may be set aside. That those add up is only tested.
  - Each two counterparts are judged, unless either is marked `ignore`. Whether the judgment is right, the statements' order and the choice of parameters' defaults to compare are only tested.
  - A right-to-left line that's found to be beyond judging gets a note or is reported, unless it or its counterpart is marked. Finding such lines is only tested.
- **Split steps.** Where `x` is at mirror images in the two branches, and hasn't just stepped over an item, the steps so far make no difference to what a line is compared with. Allowing for an item that's drawn before its step is only tested. Where it isn't at mirror images, the check of a line refuses a `return` if `x` may be read afterward. That check accepts a jump after which `x` is unread, unless a stray step comes before it. Working out where `x` is, which steps are stray and what's read, and giving each line that check, are only tested.
- **Overrides.** A default that's marked `fixed`, or that sets a fixed item, is expected to keep its own value. The rest of an override's check is only tested, including that no default is overlooked.
- **The exit code** is 2 if reading or parsing a Python file failed, if one had a line over the limits, or if a write to standard output failed. It isn't 0 if a problem was found. The proof leaves out a path that can't be looked up, a folder that can't be listed, a bad table, which of a folder's files are checked, and that a run with just notes passes.
- The Stet code writes no file and starts no program.

Two things are enforced as it runs. The Python half is in a sandbox that's granted no folder. Where an override's expected value has to be written out from earlier lines, it's worked out again before it's used.

These are only tested, on examples and on generated code:
- Mirroring twice gives back an equivalent of the original, and a branch and its mirror image pass either way round. About one in 10,000 made-up pairs doesn't, as NOTES.md and the last of the known bugs say.
- Simplifying keeps a sum's value.
- The expected code is the true mirror image. test/geometry.py has Python run it, and measures where the items land. The limits above list the lines for which it isn't.
- Split or moved steps get no correct loop reported and hide no mistake, with calls and conditions that read `x` between them. Doing all that the report says mends the loop, even where the steps are spoiled or don't add up. test/loops.py has Python run made-up loops to check those three. It lets a bare `x` that's passed to a call be either edge of the item, where the rule above does.
- An override passes just if it leaves each default at its mirror image, and the expected lines mend it. test/overrides.py has Python run made-up assignments, steps, flips and swaps, and looks for a place in the override for each missing line. Calls, helpers, marks and notes are tested on examples. NOTES.md says when no expected line can mend it.
- A `padding` or a `margin` with four plain values passes just if its left and right have traded places, and the expected code keeps the rest of the string. test/styles.py checks that on made-up style sheets.
- Calling an item `w`, or writing widths as calls, doesn't change the advice, and commented-out code is read as a blank line. src/items.tests and src/source.tests try those on many layouts.
- The advice on joined strings builds their mirror image, or says that it needs a value that's gone. test/strings.py has Python run it.
- A loop that jumps out is reported just if that changes the layout. test/jumps.py has Python run made-up code around such loops.
- A line within the limits is answered within 10 seconds. slow/growth.py grows lines of many shapes until they're refused. It takes minutes, so it's run by hand.
- A statement that has moved is reported if that changes the layout, apart from what calls do and how one side of an item moves the others. test/order.py has Python run shuffled branches.
- An arm or an early exit that only one direction takes is compared or gets a note. test/choices.py has Python run both directions.
- Recognizing a test of the direction, finding the marks, and choosing which statements to match.

[NOTES.md](NOTES.md) has the finer rules.
