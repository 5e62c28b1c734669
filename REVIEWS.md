# Reviews

## 2027-01-08, at 74a00cb
I tried about 400 small pairs and overrides: styles, strings, Qt, Tk and pygame idioms, rounding, marks and tests of the direction. I also tried links, cut-short and cp1255 files, a full output device, and branches of 4,000 lines (6 s). 789 files made from Python's standard library gave no panic or hang, and two were refused for a line's size.

Unless it says otherwise, an input is the `else` branch of `if self.is_rtl:`, and the other branch is a copy.

### Bugs, worst first
1. **An item that stretches to the far edge gets advice that can't be followed.**
   - Input: `field.x = 40` and `field.width = width - field.x - 8`.
   - Right: `field.x = 8` and `field.width = width - 48` should pass, and the advice should mend the copy (rule 6).
   - Seen: both right lines are reported. The advice is `field.x = width - field.width - 40` and `field.width = field.width + field.x - 8`, each of which needs the other first. Written in, they're reported in either order.
2. **`self.start_x` is given a width that doesn't exist.**
   - Input: `self.start_x = 8`, with `self.start_x = width - 8` in the right-to-left branch.
   - Right: it passes, as `start_x` and `self.icon_x` do. NOTES.md says that such a name is a point unless the function uses its width.
   - Seen: it's told to be `width - self.start_width - 8`, which would raise AttributeError. So are `self.end_x`, `self.min_x`, `self.max_x` and `ball.pos_x`, and a right flip of `self.start_x` in an override.
3. **Joined strings are rearranged like numbers.**
   - Input: `line = bar + a.ljust(n) + bar + b.ljust(n) + bar`.
   - Right: advice that keeps a bar on each side of each cell (rule 6).
   - Seen: `expected: line = a.rjust(n) + b.rjust(n) + 3 * bar`. And `line = 2 * sep + name.rjust(n)` passes as the mirror image of `line = sep + name.ljust(n) + sep`.
4. **Some styles aren't mirrored, so the copy passes and the right branch is told to go back to it.**
   - Input: `w.css = "QLabel { /* Indent the title */ margin-left: 8px; }"`. NOTES.md says that each declaration is judged by itself, so it should be `margin-right`.
   - Input: `p.load_from_data(b"label { margin-left: 4px; }")`, since GTK takes its styles as bytes. A copy of `b"label { padding: 0 12px 0 4px; }"` passes too, against rule 15.
5. **A file's mode is mirrored.** `with open(path, "w") as f:` is the same in both directions, but is told to be `open(path, "e")`, which would raise ValueError.
6. **A right translation is reported if its placeholders come in another order.** `w.text = f"בתיקייה {folder} יש {n} פריטים"` should pass for `w.text = f"{n} items in {folder}"`, since a Hebrew string stands for any other. It's told to be the English one.

### For the owner to decide
These follow from the rules or the table as they're written, but could hurt. None gets a note unless it says so.
- One Hebrew letter hides a string's opposite words. `'<p dir="ltr" align="left">שלום</p>'` passes for `'<p dir="ltr" align="left">Hello</p>'`, and so does a forgotten `margin-left` beside a Hebrew font name.
- A capitalized word does too. A copy of `'<p align="left" dir="ltr">Your order from Acme is ready</p>'` passes. But `"3 items left"` is told to be `"3 items right"`.
- In these, the copy passes, and the right mirror image is told to go back to the copy: `f"padding: 0 {gap}px 0 4px"`, `"box-shadow: 2px 2px 4px black"`, `"border-radius: 8px 0"`, `sticky=tk.W`, `sticky="nsw"`, `screen.blit(img, (8, 4))` and `self.bottom = Button(image=load("arrow_back.png"))`.
- A copy of `icon.left = START_X` that becomes `icon.right = START_X` passes, even if the file says `START_X = 8`, since that may be mirrored already.
- Ignoring the rounding of `// 2` hides whole columns. `icon.x = width - icon.width` passes for `icon.x = (i - i // 2 * 2) * 100`.
- `if lang in RTL_LANGUAGES`, `if getattr(self, "rtl", False)` and `if self.rtl == 1` aren't taken for tests of the direction, so their branches aren't compared. `if lang == "he" or lang == "ar"` isn't compared either, but gets a note.
- One nested `if` in an override turns off the check of all its defaults. That gets a note, and the run passes.
- A mark on `self.title` in one class fixes `self.title` in every other class of the file.

## 2027-01-08, at c916d91
I looked where the review above didn't, with about 450 small cases: the order of statements, loops with split steps, marks, the names of items and constants, anchors, the choice of container, and tables. I also tried pipes, odd file names and line endings, and found no panic or hang. The slowest run took 26 s, on 2,000 lines with a marked step and 400 wrong ones. I tried few jumps, and didn't check README.md's proved list again.

Unless it says otherwise, an input is the `else` branch of `if self.is_rtl:`, and what passes gets no note. The wrong advice in 2 to 7 passes once it's written in. Numbers are for a width of 400.

### Bugs, worst first
1. **An item that's placed before the one that it goes by passes.**
   - Input: `icon.left = 8` and then `title.left = icon.right + 4`. The other branch has `title.right = icon.left - 4` first, and then `icon.right = width - 8`.
   - Right: it's reported, since README.md says that a statement that has moved is, if that changes the layout. When Python runs it, with an icon 24 wide that starts at 0, the title ends at -4 and not at 364.
   - Seen: it passes. So does `title.top = icon.bottom + 4` moved before `icon.top = 8`. The same mistake is reported in an override, or if both lines say `icon.x`.
2. **An item beside one that's marked `fixed` in a branch is sent off the screen.**
   - Input: `logo.x = 8  # mirror: fixed` and `title.x = logo.x + logo.width`.
   - Right: `title.x = width - logo.x - logo.width - title.width`, since NOTES.md says that it still goes to the mirror image of its place. That's 242 for a logo 50 wide and a title 100 wide, and it passes if the mark is outside the branches.
   - Seen: it's told to be `title.x = logo.x - title.width`, which is -92.
3. **A name is turned into an opposite that doesn't exist, or that nothing reads.**
   - Input: `icon.x = LEFT_PAD`, in a file that sets `LEFT_PAD = 8` and has no `RIGHT_PAD`.
   - Right: `icon.x = width - icon.width - LEFT_PAD` passes (rule 6).
   - Seen: it's told to use `RIGHT_PAD`, which would raise NameError. `self.time_left` and `self.on_back` go the same way.
   - Also, `back_icon = "arrow_forward.png" if self.is_rtl else "arrow_back.png"` is right, with `b.image = back_icon` after it. It's told to set `forward_icon`, and so is the same in an `if` or an override.
4. **An anchor and a width are both allowed for, so the item is off by its width.**
   - Input: Tk's `icon.place(x=8, anchor="w", width=40)`.
   - Right: `icon.place(x=width - 8, anchor="e", width=40)`, whose right edge is at 392 (rule 6).
   - Seen: that's told to have `x=width - 48` with `anchor="e"`, which ends at 352. With `x=100, anchor="center"`, the right `width - 100` is told to be `width - 140`.
5. **Unpacking a box is told to exchange its sides.**
   - Input: Pillow's `left, top, right, bottom = font.getbbox(text)` and `label.width = right - left`.
   - Right: the copy passes, since the text is as wide in both directions.
   - Seen: it's told to be `(right, top, left, bottom) = font.getbbox(text)`, which makes the width negative.
6. **A side is turned, but the rest of its line isn't.**
   - Input: Qt's `r.moveLeft(8)`, and `first = min(kids, key=lambda k: k.left)`.
   - Right: `r.moveRight(width - 8)`, as for `setLeft`, and `max(kids, key=lambda k: k.right)` (rule 6).
   - Seen: both are reported. The advice is `r.moveRight(8)`, which is at the left of the screen, and `min(kids, key=lambda k: k.right)`, which picks the last item and not the first.
7. **Calls that have nothing to do with positions are mirrored.** `name.center(20, "*")` is told to be `name.center(width - 20, "*")`, and `shutil.move(src, dst)` to be `shutil.move(width - src, dst)`. Both are the same in each direction.

### For the owner to decide
These follow from the rules or the table as they're written, but could hurt.
- With `--table a --table b`, the first table is dropped with no warning, so a forgotten `"prev"` that it would catch passes.
- The container can be the wrong width. After `width = t.sizeHint().width()`, `t.setGeometry(8, y, width, 20)` is told to start at `-8`, which passes. One `screen.width > 600` in a pair gets a right `self.width - icon.width - 8` reported.
- The right `icon.right = width - 8` for `icon.x = 8` is two problems in a pair. As an override's only line, it gets a note, and a forgotten arrow above it passes.
- A right override is reported line by line if an unrelated `if not self.is_rtl:` follows it, since the two are taken for a pair.
- `a.text = last + first` passes for `a.text = first + last`, and `labels + icons` for `icons + labels`, since they're taken for sums.
- The broken swap `a.right = b.right` and then `b.right = a.right` passes for `a.left, b.left = b.left, a.left`. The right `b.right, a.right = a.right, b.right` is reported.
- A call that's given a fixed item hides all its other values, as in a copy of `Row(logo, Title(x=40), align="left")`. A mark on one line of a call covers the whole call.
- In these, the copy passes, and the right mirror image is told to go back to the copy: `Rect((8, 4), (40, 9))`, `QRectF(8, 4, 40, 9)`, `QMargins(8, 0, 4, 0)`, `t.move(QPoint(8, 4))`, `t.pos[0] = 8`, `[t.x, t.y] = [8, 4]`, `grid(column=0)`, `for x in (8, 48, 88):` and `"‹"`.
- `img.get_rect(left=8)` is told to be `right=8`, and `place(relx=0.1, anchor="w")` just to change its anchor. Both then pass, at the left of the screen.
- `a.dpi_x = 96` is told to be `width - 96`, and curses' `stdscr.move(y, x)` to be `move(width - y, x)`, which flips a row.
- These make no pair and get no note: classes such as `LtrLayout` and `RtlLayout`, `place` beside `place_rtl`, `match self.is_rtl:` with `case True:`, and `{"ltr": …, "rtl": …}`. A folder with no `.py` file passes too.
