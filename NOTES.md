# Notes

## Open questions
- **Should a fixed line that reads `x` allow for the steps before it?** It's taken to be written the same in both branches, so `clock.x = x  # mirror: fixed` passes between split steps.
- **Do `break` and `return` spoil the steps even if nothing reads `x` afterward?** They're taken to, since the code after a pair isn't looked at.
- **Which edge is a bare `x` in `draw(tab, x)`?** Nothing says, so it may be either after a step back by a width, and is otherwise a point. A wrong edge there goes unnoticed, against rule 9. If the steps are spoiled, the advice treats it as a point, which moves the item if it was a left edge. Writing `x=x`, or a `values:` line in the table, settles it.
- **May advice on spoiled steps depend on the rest of the report?** It does, because the earlier ticket asks for that very output where a `continue` comes between them. So there rule 6 holds once all of it is done: each expected line written in, each extra step deleted, and the steps put in the English order.
- **Should two spellings of a value that no name explains always be mirrored alike?** They aren't. `x == last` stays if a branch sets `last` to something that isn't a position, though `x - last == 0` flips, and `f((a.x if c else left) - left)` is read otherwise once it's simplified. Such a pair may be reported when its branches are exchanged. About one in 10,000 made-up pairs is, so `stet test --for` can come across one.
- **Should a line that can't be told from its names get a note?** It's guessed at, against rule 6. Copies of `icon.x *= 2`, `col_x[i] = 8` and `for x in range(8, 99)` pass. `x = draw(text, x)` is told to be `x = width - draw(text, x)`, and `f(width - icon.right)` to be `f(width - icon.left)`. `z = x * zoom` is then read as a distance, and `icon.set_x(width - 8)` passes if the pair never mentions the icon's width. A note would be honest, but common.
- **Should a y that's worked out from x allow for the mirror?** It's taken to be written the same, so a copy of `y = 4 if x > 100 else 0` passes, though it gives another y.
- **Does `draw(icon)` use `icon.x`?** It's taken not to, so drawing an item before it's placed passes. Otherwise `row.add(icon)` couldn't move either.
- **Should the defaults of `place_ltr` and `place_rtl` be compared?** They aren't, so `arrow="←"` in both passes. Comparing them would report `x=0` in both, even where the body mirrors it.
- **Should the functions `margin_left` and `margin_right` be each other's counterparts?** They aren't, so `return 0 if rtl else 8` in one is reported, though the other makes up for it.
- **May an ignored statement stand in for any like it?** It may, so an extra `if debug:  # mirror: ignore` hides a missing `if selected:`. Otherwise both of two lines that differ would need the mark.
- **Does `if item.rtl != self.rtl` choose a layout?** It's taken to, so `if self.rtl != was_rtl` with an `else` is compared too, and needs an `ignore`.

## Rules that must always hold
1. Mirroring twice gives back an equivalent of the original.
2. Sums that differ only in the order of their terms always agree.
3. A vertical position is never expected to flip.
4. An item that's marked as fixed is never expected to flip.
5. No statement is overlooked: each has one counterpart in the other branch, or is reported.
6. The expression that's shown is the true mirror image, and is right on the line that it's shown for, so writing it in mends the layout.
7. A file that couldn't be checked never passes as clean, and the code that's checked is never run or changed.
8. A loop that puts everything at its mirror image isn't reported just because its steps are split or moved.
9. Splitting or moving steps never hides a mistake.

## Other rules
Finding branches:
- In a folder, hidden names, site-packages and links to folders are passed over.
- A branch that only one direction has gets a note, and the run still passes.
- So does `if rtl and wide`, and an `elif wide` after `if rtl`. But if that `rtl` branch is just an `if wide`, the `elif` is its counterpart.
- An early `return` or `continue` that skips more than the other branch is reported as having no counterpart.
- A conditional expression in the header of a loop or an `if` doesn't make a pair, and gets no note.
- A block's statements that have `a if rtl else b` in them make one pair together.
- A file with a branch that's nested more than about 80 levels deep may be refused.

Mirroring:
- The left-to-right branch is taken to be right.
- The container is the first of the table's widths that the pair uses, or else that its function uses, or else `width`.
- A name with `y` in it, such as `y_label`, is vertical unless it goes on to say otherwise, as `y_axis_x` and `y_axis_margin_left` do. One that ends with a vertical word always is, even `x_top`.
- In a vertical value, an arrow still turns, and so does a call that's given something horizontal by name, as in `y = draw(label, x=8)` or `top = Frame(side=LEFT)`. So does a value that's just a string, as in `y_axis_side = "left"`.
- `icon.left` is a coordinate, unless the table says otherwise.
- `icon.x` is the left edge of something `icon.width` wide. `icon_x` is that only if the function uses `icon_width`, and is otherwise a point.
- An `x` that's passed to a call moves by the `width` beside it, or by that of an item in the call whose width or x the pair uses.
- Where no name says what a value is, `x + 5` becomes `x - 5`, `b.left - a.right` becomes `a.left - b.right`, and a plain number stays. A `values:` line in the table names a function's arguments.
- A name that no word explains, and that a function's branches both set and read, goes by what it's set to. `icon.right + gap` makes it a point, `width - icon.right` a distance, `dx * 3` an offset, and `icon.x` that item's left edge.
- `x == limit` is mirrored like `x < limit`, unless a branch sets `limit` to something unknown, which may be a copy of `x`.
- An offset such as `dx` that none of the function's branches sets has the same value in both layouts.
- Some names can be read two ways, and a pair passes if one reading fits all of it. These are whether an unset `start_x` is already mirrored, whether `content_left` is a coordinate and `offset` horizontal, and which width a bare `x` moves by. For that, the pair's four least used widths are tried.
- A bare `x` isn't the left edge of an item if it's read after that item or its width has changed, as when it's set before a loop over the items. Nor is a width guessed if the advice would then use it before it's set, or outside its loop.
- An object such as `back_link` keeps its name if the file never names its opposite.
- In a string with a capitalized word, such as "← Back", only the arrows turn. Each of a style's declarations, such as `margin-left: 8px`, is judged by itself.
- `True` and `False` trade places under a name such as `rtl` or `flipped`.
- A mark on `a.b = …` fixes `a.b` if a class makes it, as in `Logo()`, or if the file uses something of it, such as `a.b.x`. Otherwise it fixes `a`. One on `x = …` or `self.x = …` fixes only that, and not every item's x.
- A call that's given a fixed item is fixed as a whole. An item that's placed by a fixed one still goes to the mirror image of its place.

Comparing:
- A comparison that's used as a number in a position is shown inside `int(…)`.
- Arithmetic is exact, but `int`, `round` and the rounding of `// 2` are ignored. Products are multiplied out, so each further sum in one doubles its time and memory. A conditional whose arms differ by more than 64 terms isn't, so a variable factor can't be moved into its arms.
- A string with Hebrew letters stands for any string that has the same arrows. The expected code shows the English one.
- `left_icon.y` may be matched by either itself or `right_icon.y`.
- A fixed statement is reported if it was mirrored anyway.
- Statements may be in any order, unless one moves past another that sets a name that it uses. What a call changes isn't followed.
- `a, b = 2, a` counts as `b = a` and then `a = 2`. A swap has no such order, so it counts as its assignments in the order that they're written.
- `icon.x = width - icon.width - 8` is reported if its block sets `icon.width` afterward and doesn't place the icon again, even where the other branch has that order. That isn't checked of a call, such as `icon.move(…)`.
- A statement that's wrong is also reported for its order, if it would be once it's mended.
- A statement may not move past a `continue`, a `break`, a `return`, or a `raise` that the branch has an `except` for. Unless it's a step, a variable's assignment that calls nothing may pass a `return`, and two `if`s may trade places if they do the same, or test one thing for two values.

Steps:
- A variable's steps may be split or moved, whatever stands between them, as long as they add up to mirror images. Every other statement is judged on its own, by the value that the variable has there.
- `x = x - gap` is a step too. So is one of an attribute such as `pen.x`, though a call that's given `pen` then spoils the steps that it stands between.
- A step may move into a `with`, or into the arms of an `if` that both branches have.
- Steps are spoiled by a jump that skips a step in just one branch. So they are by a statement that sets the variable without allowing for them, or changes the amount of a step that just one branch has taken. Steps that are spoiled, or that don't add up, are compared as they're written. Wrong steps in an inner block spoil only the steps that it stands between.
- If `x` steps by `gap`, and `gap` has steps of its own in that block, only one of the two may have them split.
- After a step back by a width, a bare `x` that's passed to a call may be either edge of the item, unless the call's name says which.
- A missing counterpart is shown for the place right after that of the statement before it. If the steps that follow there bring the branches level, it's shown for where they do.
- If nothing but its order is wrong with a block, a statement that needs no mirroring, such as `f(x)` or a fixed one, is reported as coming in another order. A fixed statement that reads a vertical cursor spoils the steps that it stands between, and so does a `def` that reads any.
