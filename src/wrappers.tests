import ./helpers { advice_on, overridden, paired }

test "a copy of each of these is told its mirror image, which then passes either way round" {
  (ltr, rtl) = each(
    ("x = math.floor(x)", "x = math.ceil(x)"),
    ("x = f(start_x) + 1", "x = f(start_x) - 1"),
    ("a.left = ceil(b.right + 4)", "a.right = floor(b.left - 4)"),
    ("a.left = float(b.right + 4)", "a.right = float(b.left - 4)"),
    ("a.left = max([b.right, 8])", "a.right = min([b.left, width - 8])"),
    ("a.x = max([k.x + k.width for k in kids])", "a.x = min([k.x for k in kids]) - a.width"),
    ("a.left = (b.left + c.left + d.left) // 3", "a.right = (b.right + c.right + d.right) // 3"),
    ("a.left = sum([k.left for k in kids]) / n", "a.right = sum([k.right for k in kids]) / n"),
    ("a.left = saved or b.right + 4", "a.right = saved or b.left - 4"),
    ("a.x = saved or b.right", "a.x = saved or b.left - a.width"),
    ("a.x = a.x or 8", "a.x = a.x or width - a.width - 8"),
    ("a.left = b.center[0] + 4", "a.right = b.center[0] - 4"),
    ("a.left = event.pos[0]", "a.right = event.pos[0]"),
    ("a.x = lerp(b.right, c.right, t) + 4", "a.x = lerp(b.left, c.left, t) - a.width - 4"),
    ("a.left = snap(b.x)", "a.right = snap(b.width + b.x)"),
    ("draw(x=snap(b.right))", "draw(x=snap(b.left))"),
    ("Rect(f(b.right), 0, width - c.right, 4)", "Rect(f(b.left) - c.left, 0, c.left, 4)"),
    ("draw(floor(b.x) + 4)", "draw(ceil(b.x) - 4)"),
    // These hold no position.
    ("a.left = b.right + f(c.right)", "a.right = b.left - f(c.left)"),
    ("a.left = f(b.left - c.right)", "a.right = width - f(c.left - b.right)"),
    ("a.left = ceil(b.left - c.right)", "a.right = width - ceil(c.left - b.right)"),
    ("a.left = gap or 8", "a.right = width - (gap or 8)"),
    ("a.left = b.size[0]", "a.right = width - b.size[0]"),
  )
  expect advice_on(paired(ltr, ltr)) == [rtl]
  expect advice_on(paired(ltr, rtl)) == []
  expect advice_on(paired(rtl, ltr)) == []
}

test "a width or a gap may be written inside a wrapper or outside it" {
  (ltr, rtl) = each(
    ("a.x = ceil(b.right + gap / 3)", "a.x = floor(b.left - gap / 3 - a.width)"),
    ("a.x = ceil(b.centerx - a.width / 2)", "a.x = floor(b.centerx - a.width / 2)"),
    ("a.x = max(k.right for k in kids) + 4", "a.x = min(k.left - 4 - a.width for k in kids)"),
    ("a.x = b.right or c.right", "a.x = b.left - a.width or c.left - a.width"),
    ("a.x = b.right or c.right", "a.x = (b.left or c.left) - a.width"),
    ("a.width = ceil(width - b.right)", "a.width = ceil(b.left)"),
  )
  expect advice_on(each([paired(ltr, rtl), overridden(ltr, rtl)])) == []
}

test "a list holds positions if its name says so, or if the branches put them in" {
  (ltr, rtl, list) = each(
    ("col_x = [8]", "col_x = [width - 8]", "col_x"),
    ("ends = [k.right for k in kids]", "ends = [k.left for k in kids]", "ends"),
    ("ends.append(k.x + k.width)", "ends.append(k.x)", "ends"),
  )
  expect advice_on(paired("{ltr}\na.left = max({list})", "{rtl}\na.right = max({list})"))
    == ["a.right = min({list})"]
}

test "what's vertical or fixed doesn't flip inside a wrapper" {
  code = each("a.y = $", "draw(y=$)", "f(y + $)", "logo.x = $")
    .replace("$", each("ceil(b.right)", "max(k.right for k in kids)", "b.topright[1] or x"))
  both = "{code}\nf(ceil(y), max([x, y]), floor(logo.x))"
  expect advice_on(paired(both, both) + "logo = Logo()  # mirror: fixed") == []
}

test "an item between a fixed one and another goes to the mirror image of its place" {
  shape = each("lerp($, t)", "sum([$]) / 2")
  ltr = "a.left = " + shape.replace("$", "logo.right, b.right")
  expect advice_on(paired(ltr, ltr) + "logo = Logo()  # mirror: fixed")
    == ["a.right = " + shape.replace("$", "width - logo.right, b.left")]
}
