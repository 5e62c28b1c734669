# Notes

## Rules that must always hold
1. Mirroring twice gives back an equivalent of the original.
2. Sums that differ only in the order of their terms always agree.
3. A vertical position, or an item that's marked as fixed, is never expected to flip.
4. No line of a pair is overlooked. Each is compared with its one counterpart, or is reported, marked or given a note. In an override, that leaves out helpers, and the headers and jumps of its own blocks.
5. The expression that's shown is the true mirror image, and is right on the line that it's shown for. So writing all of the expected lines into a branch or an override mends the layout.
6. A file that couldn't be checked never passes as clean, and output that's lost never passes for a verdict.
7. The code that's checked is never run or changed.
8. A loop that puts everything at its mirror image isn't reported just because its steps are split or moved, or for a jump after which nothing reads its cursor. None of those ever hides a mistake.
9. Apart from helpers, marks and notes, an override passes just if it leaves each default at its mirror image, whether by a new value, a flip or a swap.
10. A `padding` or a `margin` with four plain values passes just if its left and right have traded places.
11. Calling an item `w`, writing its width as a call, or adding commented-out code never changes a verdict.

Rule 5 has one exception. Where the defaults have overwritten a value that the mirror image needs, as `x = draw_ltr(word, x)` and `css += "margin-left: 4px"` do, no line in the override can get it back. That's still reported, and the expected line ends with a comment that says which line's values it needs. README.md's limits give the known cases where the program falls short of these rules.

## Other rules
Finding branches:
- In a folder, hidden names, site-packages and links to folders are passed over.
- A branch that only one direction has gets a note, unless it's an override that makes a pair. So does `if rtl and wide`, and an `elif wide` after `if rtl`. But if that `rtl` branch is just an `if wide`, the `elif` is its counterpart.
- An early `return` or `continue` that skips more than the other branch is reported as having no counterpart.
- A block's statements that have `a if rtl else b` in them make one pair together. In the header of a loop or an `if`, such an expression makes no pair and gets no note.
- `if item.rtl != self.rtl` is taken to choose a layout, so `if self.rtl != was_rtl` with an `else` needs an `ignore`.
- The functions `margin_left` and `margin_right` aren't counterparts, so `return 0 if rtl else 8` in one is reported, though the other makes up for it.
- A parameter's counterpart is the opposite parameter, or else the same one. Its default value is reported at the first line of its `def`.
- A file with more than six comparisons such as `a < b < c` in each other's middles is refused.

Mirroring:
- The container is the first of the table's widths that the pair uses, or else that its function uses, or else `width`. Where a loop steps `self.x`, the last resort is `self.width`.
- A width may be spelled `.width`, `.w`, `.get_width` or `.getWidth`, and is a call if the function ever calls it. So `parent.get_width()` is a container, as `parent.width` is. One that the function never uses is spelled like the item's x, or in `icon.move(…)`, like its neighbor's width.
- An item such as `focus_border` counts as one throughout its function, so its `left` and `right` are coordinates too. A `w` that a pair does arithmetic on is also a width.
- A name with `y` in it, such as `y_label`, is vertical unless it goes on to say otherwise, as `y_axis_x` and `y_axis_margin_left` do. One that ends with a vertical word always is, even `x_top`, unless it's a corner that's read.
- A corner is a constant that ends with a side and a vertical word, as `Anchor.LEFT_TOP` does, but not `LEFT_Y`. A constant's name, or its owner's, begins with a capital. A sum is one of flags if two of its constants differ only in such words, as `Qt.AlignLeft` and `Qt.AlignTop` do, and nothing in it is named as a measure.
- In a vertical value, an arrow or a style's four values still turn, and so does a call that's given something horizontal by name, as in `y = draw(label, x=8)` or `top = Frame(side=LEFT)`. So does a value that's just a string, as in `y_axis_side = "left"`.
- A y that's worked out from x is written the same in both branches.
- `icon_x` is an item's left edge only if the function uses `icon_width`, and is otherwise a point.
- An `x` that's passed to a call moves by the `width` beside it, or by that of an item in the call whose width or x the pair uses. In `icon.move(…)` and `icon.set_x(…)`, it never moves by `label.width`, or by a `label_width` that's added to `label_x` there. Any other width that doesn't say whose it is may be the icon's.
- Where no name says what a value is, `x + 5` becomes `x - 5`, `b.left - a.right` becomes `a.left - b.right`, and a plain number stays. `f(width - icon.right)` is told to be `f(width - icon.left)`, and `x * zoom` is read as a distance.
- A call counts as given a position if any of its values depends on that, as in `x = draw(word, x + 2)`. `x = width - f(x)` has just its call mirrored too, and a step after it turns round. The arithmetic functions are `abs`, `ceil`, `float`, `floor`, `int`, `max`, `min`, `pow`, `round`, `sum`, `trunc` and those of `math`.
- What's added to a position may be written inside its `floor`, `min`, `or` and the like, or outside. A left edge that goes through one of those, or through a call that returns a point, is mirrored as a point. So `lerp(a.x, b.x, t)` becomes `lerp(a.x + a.width, b.x + b.width, t)`. An `or` keeps its first value bare, since that may be `None`.
- An element of `col_x` is also set by `col_x.append(8)`, `col_x = [8]`, `[8] * n` or a comprehension. A slice isn't an element, and nor is `col_x["name"]`. The elements of `scale_x`, `margin_x` and `offset_x` aren't points.
- A name that no word explains, and that a function's branches both set and read, goes by what it's set to. `icon.right + gap` makes it a point, `width - icon.right` a distance, `dx * 3` an offset, and `icon.x` that item's left edge.
- Two spellings of a value that no name explains may be mirrored differently, as `x == last` and `x - last == 0` are. So may a call such as `lerp`, where the width that's passed beside it is a choice between a position and a number. Such a pair may be reported when its branches are exchanged, and `stet test --for` can come across one.
- `x == limit` is mirrored like `x < limit`, unless a branch sets `limit` to something unknown, which may be a copy of `x`.
- An offset such as `dx` that none of the function's branches sets has the same value in both layouts.
- Some names can be read two ways, and a pair passes if one reading fits all of it. These are whether an unset `start_x` or `col_x[i]` is already mirrored, whether `content_left` is a coordinate and `offset` horizontal, and which width a bare `x` moves by. For that, the pair's four least used widths are tried.
- A bare `x` isn't the left edge of an item if it's read after that item or its width has changed, as when it's set before a loop over the items. Nor is a width guessed if the advice would then use it before it's set, or outside its loop.
- An object such as `back_link` keeps its name if the file never names its opposite.
- In a string with a capitalized word, such as "← Back", only the arrows turn. Each of a style's declarations, such as `margin-left: 8px`, is judged by itself.
- `True` and `False` trade places under a name such as `rtl` or `flipped`.
- A mark on `a.b = …` fixes `a.b` if a class makes it, as in `Logo()`, or if the file uses something of it, such as `a.b.x`. Otherwise it fixes `a`. One on `x = …` or `self.x = …` fixes only that, and not every item's x.
- An item that's placed by a fixed one still goes to the mirror image of its place.

Styles:
- Four values are sides if their property ends with `padding`, `margin`, `inset`, `outset` or `slice`, or is the `width`, `style` or `color` of a `border` or an `outline`, in any case. So are four lengths under another name, as in `--gutter: 0 12px 0 4px`, if one is in `px`, `em`, `rem` or `pt`. A `radius` gives corners. A shadow's, a grid's and a dash pattern's are neither, so they're compared as they're written, apart from their words.
- A property begins its string or its line, or follows a `;`, a brace, a quote or a placeholder. Its values end at a `;`, a `}`, a quote, the end of the string, or a line that begins another declaration. A `/* comment */` counts as white space.
- Values that are parted by a comma or a slash aren't four values. Nor is a sentence with three plain words or more, as in "margin: must not be negative".
- `$gap` is a placeholder too, and `10%` isn't. One in another declaration makes no difference.
- Each string is read by itself, so a declaration that's joined by `+` goes by the values in its first part, unless it ends with a bare number, which is like a placeholder.
- Where exchanging four values brings a bare number up to a `+`, the advice leaves a space there, so that it mirrors back. So `"margin: 0 0 0 4px" + rest` becomes `"margin: 0 4px 0 0 " + rest`, which passes without the space too.
- Opposite words inside the four values turn, even beside a capitalized one.

Comparing:
- A comparison that's used as a number in a position is shown inside `int(…)`.
- Arithmetic is exact, but `int`, `round` and the rounding of `// 2` are ignored. A conditional whose arms differ by more than 64 terms isn't multiplied out, so a variable factor can't be moved into its arms.
- A string with Hebrew letters stands for any string that has the same arrows, and the same declarations of four sides or corners. The expected code shows the English one.
- `left_icon.y` may be matched by either itself or `right_icon.y`.
- A line that can't be judged is only matched by one that sets the opposite position, so a copy of `icon.left *= 2` is still reported. `a.x = 2 * a.x + …` may be the counterpart of `a.x *= 2`. With no counterpart, it's reported as missing, and gets no note.
- A `range` counts inside `reversed`, `enumerate` and `zip` too, but not in a comprehension. If the two ranges differ, the body takes the loop's position to be mirrored already.
- A file's notes come after its problems.
- Statements may be in any order, unless one moves past another that sets a name that it uses.
- `a, b = 2, a` counts as `b = a` and then `a = 2`. A swap has no such order, so it counts as its assignments in the order that they're written.
- `icon.x = width - icon.width - 8` is reported if its block sets `icon.width` afterward and doesn't place the icon again, even where the other branch has that order. That isn't checked of a call, such as `icon.move(…)`.
- A statement that's wrong is also reported for its order, if it would be once it's mended.
- A statement may not move past a `continue`, a `break`, a `return`, or a `raise` that the branch has an `except` for. Unless it's a step, a variable's assignment that calls nothing may pass a `return`, and two `if`s may trade places if they do the same, or test one thing for two values.

Steps:
- `x = x - gap` is a step too. So is one of an attribute such as `pen.x`, though a call that's given `pen` then spoils the steps that it stands between.
- A step may move past any statement that doesn't spoil it, into a `with`, or into the arms of an `if` that both branches have.
- Steps are spoiled by a jump that skips a step in just one branch, if the variable may be read afterward. So they are by a statement that sets the variable without allowing for them, or changes the amount of a step that just one branch has taken. Steps that are spoiled, or that don't add up, are compared as they're written. Wrong steps in an inner block spoil only the steps that it stands between.
- That goes for a `continue` and a caught `raise` as for a `break` or a `return`. A later step counts as a read, and so does a closure that may have been made by then. Any statement in a `try` may reach its `except`. What's returned is judged like any other line. A variable at the top of a module counts as read, like a `global`.
- A jump doesn't excuse the steps of its own block. They have to add up or bring the branches level, unless the block is inside one with split steps and has a line that rightly allows for them.
- If `x` steps by `gap`, and `gap` has steps of its own in that block, only one of the two may have them split.
- After a step back by a width, a bare `x` that's passed to a call may be either edge of the item, unless the call's name says which, or it's a point because the loop places its item by assignment. If the steps are spoiled, the advice treats it as a point.
- Before a step by a width, such an `x` may be matched by `x` less that width, if the cursors are level. A call that mentions no item that's stepped over is taken to draw the next. The advice only has that form if the line does.
- In README.md's rule on loops that place an item by assignment, a width with no owner, such as `w`, is that of any item that the loop both sets and places. Where `x` is itself the item's left edge in both branches, the rule covers the whole pair, and `f(x + 5)` too.
- Advice on spoiled steps holds once all of the report is done: each expected line written in, each extra step deleted, and the steps put in the English order.
- A missing counterpart is shown for the place right after that of the statement before it. If the steps that follow there bring the branches level, it's shown for where they do.
- If nothing but its order is wrong with a block, a statement that needs no mirroring, such as `f(x)` or a fixed one, is reported as coming in another order.
- A fixed line that reads `x` is written the same in both branches, whatever steps come before it. One that reads a vertical cursor spoils the steps that it stands between, and so does a `def` that reads any.

Overrides:
- An override is an `if` that tests just the direction, and has no `elif` and no counterpart. Its defaults are the assignments, steps and calls above it in its block, back to the nearest statement of another kind. They're taken to be right, whichever direction it's for.
- Overrides for one direction with only defaults between them go together. They make one pair if they replace a default or have a flip.
- An assignment or step replaces a default that sets the same thing, or its opposite. A call replaces the last default that calls the same function, or its opposite, and needs mirroring, unless it's the mirror image of an earlier one. Each call replaces a different default. One that's left over replaces the last again if it differs only in what needs mirroring, and otherwise gets a note.
- Such a call may leave out named values that need no mirroring, and may add one that undoes the default's, such as `pad_left=0`.
- A line reads values as they stand there. A wrong value is reported at the line that last sets it, and what's rightly placed by it isn't.
- A default that isn't replaced, and so isn't left at its mirror image, has no counterpart.
- Where a distance has a default on one side and none on the other, the override also has to give that first side another value, so a forgotten margin is two problems. The advice is 0. A default of 0, `None`, `False`, `""`, `"0"`, `"0px"` or `"none"` needs no undoing, and nor does a coordinate, or a margin that's set by a call.
- A flip sets a horizontal position or offset by subtracting or negating its own old value. One with no default is judged together with the steps around it. The advice is the right flip, or a value if that wouldn't mend it.
- An override with a block in it has no defaults, and its flips are judged at any depth.
- A line that neither replaces nor flips gets a note, even a `return`, a `del` or an `import`. So does one that passes a thing's own value through a lookup, or a call that isn't arithmetic, and its default counts as replaced.
- `fixed` on an override's line, or on its `if`, says that the default is the same in both directions. So is a default that the `if` tests, such as `self.is_rtl = lang == "he"`.
- A default that has `a if rtl else b` in it is compared in its own pair, and is taken to be mirrored already.
- A variable's own steps don't make it a helper. One at the top of a module, or a `global`, is never one.
- A thing is known by its spelling. An item's `x`, `left`, `centerx` and `right` move together, unless two of them have defaults. So `icon.left = width - icon.left - icon.width` is a right flip.
- A flip or a swap may take its value to be unmirrored, whatever that was worked out from, unless a default reads a position that the function's other pairs set. A `left_icon` that's flipped doesn't trade places with `right_icon`.
- An item is mirrored by the width that it ends up with.
- A line with a note that moves something, or passes it on, is taken to mirror it. Any other is followed, as `was = margin_left` is in a swap.
- A missing line belongs to the first override that comes after its default, and after the moves that it's worked out from, or to the last if that finds less wrong. A line that only makes up for a mistake is reported with it.
- A file isn't refused for the size of an override's lines, if that has no name in common with what its defaults set or call, and no minus in an assignment.
