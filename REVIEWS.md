# Reviews

## 2027-01-08, at 74a00cb
I tried about 400 small pairs and overrides: styles, strings, Qt, Tk and pygame idioms, rounding, marks and tests of the direction. I also tried links, cut-short and cp1255 files, a full output device, and branches of 4,000 lines (6 s). 789 files made from Python's standard library gave no panic or hang, and two were refused for a line's size.

Unless it says otherwise, an input is the `else` branch of `if self.is_rtl:`, and the other branch is a copy.

### Bugs, worst first
1. **A position inside `ceil`, `floor`, `float` or the `max` of a list is mirrored twice, and the wrong layout passes.**
   - Input: `label.left = 8` and `icon.left = math.ceil(label.right + 4)`.
   - Right: `label.right = width - 8` and `icon.right = math.floor(label.left - 4)`, by rule 6. With a width of 400 and a label 50 wide, the icon's right edge belongs at 338.
   - Seen: that's reported, and told to be `icon.right = width - math.ceil(label.left - 4)`. That comes to 62, on the wrong side of the screen, and passes with no note. An override gets the same advice, and `int(…)` gets the right one.
   - Likewise, for `icon.left = max(k.right for k in kids) + 4`, the right `icon.right = min(k.left for k in kids) - 4` is told to be `width - max((k.left for k in kids)) - 4`. A function of the user's own does it too, as in `lerp(a.right, b.right, t)`.
2. **An item that stretches to the far edge gets advice that can't be followed.**
   - Input: `field.x = 40` and `field.width = width - field.x - 8`.
   - Right: `field.x = 8` and `field.width = width - 48` should pass, and the advice should mend the copy (rule 6).
   - Seen: both right lines are reported. The advice is `field.x = width - field.width - 40` and `field.width = field.width + field.x - 8`, each of which needs the other first. Written in, they're reported in either order.
3. **`self.start_x` is given a width that doesn't exist.**
   - Input: `self.start_x = 8`, with `self.start_x = width - 8` in the right-to-left branch.
   - Right: it passes, as `start_x` and `self.icon_x` do. NOTES.md says that such a name is a point unless the function uses its width.
   - Seen: it's told to be `width - self.start_width - 8`, which would raise AttributeError. So are `self.end_x`, `self.min_x`, `self.max_x` and `ball.pos_x`, and a right flip of `self.start_x` in an override.
4. **The advice subtracts a method, where widths are calls as in Qt and pygame.**
   - Input: `icon.move(self.width() - 40, 4)`.
   - Right: `icon.move(40, 4)` or `icon.move(40 - icon.width(), 4)`, both of which it accepts (rule 6).
   - Seen: `expected: icon.move(40 - self.width, 4)`, which would raise TypeError, and passes once it's written in. `x = screen.get_width() - 40` is told to be `x = 40 - screen.get_width`, and `icon.move(label.x() + label.width() + 4, 4)` gets `label.x() - label.width - 4`.
5. **Joined strings are rearranged like numbers.**
   - Input: `line = bar + a.ljust(n) + bar + b.ljust(n) + bar`.
   - Right: advice that keeps a bar on each side of each cell (rule 6).
   - Seen: `expected: line = a.rjust(n) + b.rjust(n) + 3 * bar`. And `line = 2 * sep + name.rjust(n)` passes as the mirror image of `line = sep + name.ljust(n) + sep`.
   - The last session's bug is still there too. In an override, the forgotten default `self.css += "margin-left: 4px"` is told to be `self.css -= "margin-left: 4px" - "margin-right: 4px"`.
6. **Some styles aren't mirrored, so the copy passes and the right branch is told to go back to it.**
   - Input: `w.css = "QLabel { /* Indent the title */ margin-left: 8px; }"`. NOTES.md says that each declaration is judged by itself, so it should be `margin-right`.
   - Input: `p.load_from_data(b"label { margin-left: 4px; }")`, since GTK takes its styles as bytes. A copy of `b"label { padding: 0 12px 0 4px; }"` passes too, against rule 15.
7. **A file's mode is mirrored.** `with open(path, "w") as f:` is the same in both directions, but is told to be `open(path, "e")`, which would raise ValueError.
8. **A right translation is reported if its placeholders come in another order.** `w.text = f"בתיקייה {folder} יש {n} פריטים"` should pass for `w.text = f"{n} items in {folder}"`, since a Hebrew string stands for any other. It's told to be the English one.
9. **A declaration that's joined by `+` is broken by the advice**, as the last session said. `"padding: 0 12px 0 4" + unit` should be `"padding: 0 4" + unit + " 0 12px"`. That's reported, and told to be `"padding: 0 4 0 12px" + unit`. NOTES.md describes this, but it's against rule 6.

### For the owner to decide
These follow from the rules or the table as they're written, but could hurt. None gets a note unless it says so.
- One Hebrew letter hides a string's opposite words. `'<p dir="ltr" align="left">שלום</p>'` passes for `'<p dir="ltr" align="left">Hello</p>'`, and so does a forgotten `margin-left` beside a Hebrew font name.
- A capitalized word does too. A copy of `'<p align="left" dir="ltr">Your order from Acme is ready</p>'` passes. But `"3 items left"` is told to be `"3 items right"`.
- In these, the copy passes, and the right mirror image is told to go back to the copy: `f"padding: 0 {gap}px 0 4px"`, `"box-shadow: 2px 2px 4px black"`, `"border-radius: 8px 0"`, `sticky=tk.W`, `sticky="nsw"`, `screen.blit(img, (8, 4))` and `self.bottom = Button(image=load("arrow_back.png"))`.
- A copy of `icon.left = START_X` that becomes `icon.right = START_X` passes, even if the file says `START_X = 8`, since that may be mirrored already.
- Ignoring the rounding of `// 2` hides whole columns. `icon.x = width - icon.width` passes for `icon.x = (i - i // 2 * 2) * 100`.
- `if lang in RTL_LANGUAGES`, `if getattr(self, "rtl", False)` and `if self.rtl == 1` aren't taken for tests of the direction, so their branches aren't compared. `if lang == "he" or lang == "ar"` isn't compared either, but gets a note.
- One nested `if` in an override turns off the check of all its defaults. That gets a note, and the run passes.
- A mark on `self.title` in one class fixes `self.title` in every other class of the file.
