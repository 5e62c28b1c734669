#!/usr/bin/env python3
"""Checks the program's advice by running it.

It makes up left-to-right layouts, and has the program say what their empty right-to-left branches
should hold. Python then runs both branches, and every item has to land at its mirror image.
"""
import math
import re
from fractions import Fraction
from statistics import mean
from types import SimpleNamespace

from harness import advice_in, report_on, rng

LAYOUTS = 100


def distance(depth=2):
    if depth == 0 or rng.random() < 0.4:
        return rng.choice(["gap", "count", "3", "8", "a.width", "b.width", "width", "margin_left", "margin_right"])
    shape = rng.choice(["({} + {})", "({} - {})", "{} * {}", "({} - {}) / 2", "min({}, {})", "max({}, {})"])
    return shape.format(distance(depth - 1), distance(depth - 1))


def position(known):
    start = rng.choice(known)
    return rng.choice([
        distance(),
        f"{start} + {distance()}",
        f"{distance()} + {start} - dx * count",
        f"({start} + {rng.choice(known)}) / 2",
        f"({start} if gap > count else {distance()}) + 3",
        f"{start} + (8 if name == 'ba' else gap)",
        f"{start} + measure(name + 'c' + initial)",
        f"max({start}, {distance()}) - gap",
        f"min({start} + gap, max({rng.choice(known)}, 0))",
    ])


def layout():
    lines = ["margin_left = gap * 2", "margin_right = gap + 1", f"dx = {distance()}", f"x = {distance()}"]
    known = ["x"]
    for item in "abc":
        lines += [f"{item}.x = {position(known)}", f"{item}.y = {distance(0).replace('margin_', 'top_')} + 1"]
        known += [f"{item}.x", f"({item}.x + {item}.width)"]
        lines += [f"{rng.choice(['x', item + '.x', 'dx'])} {rng.choice('+-')}= {distance()}"]
    # No word in these names says what they hold.
    lines += [f"after = {position(known)}", f"saved = {rng.choice(known)}", f"room = width - {rng.choice(known)}"]
    lines += [f"stride = dx * 2 + {distance()}", "x += stride + room"]
    known += ["after", "saved"] * 3
    lines += [f"box.left = {position(known)}", f"box.right = box.left + {distance()}"]
    lines += [f"gap_width = box.right - ({position(known)})", f"is_over = {position(known)} < c.x + 0"]
    return lines


def passed_onward(name):
    """The call is given a position, and returns one that's further on."""
    values = rng.choice(["{}, {}", "{} + gap, {}", "onward_ltr({}, 3), {}", "start={}, by={}"])
    return f"{name} = onward_ltr({values.format(name, distance())})"


def through_list():
    """Keeps a position in a list on its way to an item."""
    name, known = rng.choice(["col_x", "box.stop_x", "tickX"]), ["x", "a.x", "box.right"]
    element = f"{name}[{rng.choice(['last', 'len(initial)'])}]"
    return [
        f"{name} = [{position(known)}]",
        f"{name}.append({position(known + [f'{name}[first]'] * 3)})",
        rng.choice([f"{name}[last] = {position(known + [element])}", f"{name}[last] += {distance()}"]),
        f"c.x = {element} + {distance()}",
    ]


# Each $ is a position, and each @ is one that goes by k.
WRAPPERS = [
    "math.ceil($)", "math.floor($ + gap / 3)", "math.ceil(($ + width) / 2)", "float($)",
    "($ or $)", "(unset or $)", "(no_indent or $)", "(gap or $)",
    "($ + $ + $) // 3", "sum([$, $]) / 2", "sum(@ for k in (a, b)) // len(name)", "mean([$, $, 8])",
    "max([$, $])", "min(($, gap))", "max([$] + [@ for k in (a, b)])", "min(@ for k in (a, b))",
    "max((@ for k in (a, b) if k.x > gap), default=8)",
]


def wrapped(depth):
    if depth == 0:
        return rng.choice(["x", "a.x", "(b.x + b.width)", "box.right", "box.topright[0]", "box.midleft[0]"])
    shape = rng.choice([each for each in WRAPPERS if depth == 2 or "width" not in each])
    shape = shape.replace("@", rng.choice(["k.x", "k.x + k.width + gap"]))
    return re.sub(r"\$", lambda _: wrapped(rng.randrange(depth)), shape)


def through_wrappers():
    """Uses wrapped positions for a distance, in a test, in a name that says nothing, and to place an item."""
    return [
        f"gap_width = {rng.choice(['width', 'box.right'])} - {wrapped(2)} + math.ceil(width - a.x)",
        f"is_over = {wrapped(2)} < {wrapped(1)}",
        f"spot = {wrapped(1)}",
        f"stops = [{wrapped(1)}, {wrapped(0)}]",
        f"c.x = {rng.choice([wrapped(2), wrapped(2), 'spot', 'max(stops)'])}{rng.choice(['', ' + gap'])}",
    ]


def through_call():
    """lerp returns a point, and apart a distance."""
    call = f"lerp({wrapped(1)}, {wrapped(0)}, count)"
    shapes = ["{}", "{} + gap", "width - {}", "math.floor({})", "max({}, a.x)", "lerp({}, b.x, share=3)"]
    return [f"c.x = {rng.choice(shapes + ['a.x + apart(box.left, box.right)']).format(call)}"]


class Item(SimpleNamespace):
    topleft = midleft = property(lambda self: {0: self.left})
    topright = midright = property(lambda self: {0: self.right})


def run(lines, sizes):
    names = dict(zip(["width", "gap", "count", "top_left", "top_right"], sizes))
    names |= {item: Item(width=size) for item, size in zip(["a", "b", "c", "box"], sizes[5:])}
    names |= {"first": 0, "last": 1}
    names |= {"name": "ba", "initial": "d", "measure": lambda text: int(text, 16) % 97}
    names |= {"onward_ltr": lambda start, by: start + by, "onward_rtl": lambda start, by: start - by}
    names |= {"math": math, "mean": mean, "float": Fraction, "F": Fraction, "unset": None, "no_indent": 0}
    names |= {"lerp": lambda start, end, share: start + (end - start) * share, "apart": lambda a, b: abs(a - b)}
    # Numbers become fractions, and // doesn't round, so that the comparison is exact.
    code = re.sub(r"\d+(\.\d+)?", r'F("\g<0>")', "\n".join(lines)).replace("//", "/")
    exec(code, names)
    return SimpleNamespace(**names)


def report_on_pairs(branches):
    functions = [
        f"def layout{number}():\n  if rtl:\n    {'; '.join(rtl)}\n  else:\n    {'; '.join(ltr)}\n"
        for number, (ltr, rtl) in enumerate(branches)
    ]
    return report_on(["".join(functions)])


def checked(layouts):
    """Returns each layout with its advice, once that has been run."""
    advice = advice_in(report_on_pairs((ltr, ["pass"]) for ltr in layouts).entries[0])
    size = len(layouts[0])
    assert len(advice) == LAYOUTS * size, len(advice)
    branches = [(ltr, advice[number * size:][:size]) for number, ltr in enumerate(layouts)]

    for ltr, rtl in branches:
        sizes = [Fraction(rng.randrange(1, 500)) for _ in range(9)]
        left, right = run(ltr, sizes), run(rtl, sizes)
        both = "\n".join(f"{a:70} {b}" for a, b in zip(ltr, rtl))
        for item in "abc":
            ours, theirs = getattr(left, item), getattr(right, item)
            assert theirs.x + theirs.width == left.width - ours.x and theirs.y == ours.y, both
        assert (right.box.left, right.box.right) == (left.width - left.box.right, left.width - left.box.left), both
        assert (right.x, right.dx) == (left.width - left.x, -left.dx), both
        assert (right.gap_width, right.is_over) == (left.gap_width, left.is_over), both

    # The program accepts its own advice.
    mended = report_on_pairs(branches)
    assert mended.exit_code == 0, mended.entries
    return branches


# It notices when one statement of each layout is a pixel out.
branches = checked([layout() for _ in range(LAYOUTS)])
for _, rtl in branches:
    rtl[rng.randrange(len(rtl))] += " + 1"
spoiled = report_on_pairs(branches)
assert spoiled.summary.startswith(f"{LAYOUTS} problems"), spoiled.entries

checked([layout() + [passed_onward(name) for name in ("x", "a.x")] for _ in range(LAYOUTS)])
checked([layout() + through_list() for _ in range(LAYOUTS)])
checked([layout() + [f"{passed_onward(name)} + {distance()}" for name in ("x", "a.x")] for _ in range(LAYOUTS)])
checked([layout() + through_wrappers() for _ in range(LAYOUTS)])
checked([layout() + through_call() for _ in range(LAYOUTS)])
