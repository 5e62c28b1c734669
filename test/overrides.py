#!/usr/bin/env python3
"""Checks the verdicts on overrides, and the advice, by running both directions.

It makes up defaults, and overrides them by new values, flips and swaps, in any order. Some of those
are spoiled or left out. A layout has to pass just if Python finds everything at its mirror image,
and has to be right once the report's expected lines are written in.
"""
import ast
import re
from fractions import Fraction
from types import SimpleNamespace

from harness import report_on, rng, setting

LAYOUTS = setting("LAYOUTS", 1500)

START = ["def place(a, b, c, box, logo, width, gap, rtl):", "  logo.x = 200  # mirror: fixed"]
ARROWS = {"←": "→", "→": "←"}


def default(placed):
    """Returns some defaults, and the ways to override them. A way may be wrong where it's put."""
    size, item = rng.choice(["8", "gap", "2 * gap + 1", "max(gap, 40)"]), rng.choice("abc")
    flips = [[f"{item}.x = width - {item}.x - {item}.width"], [f"{item}.x = width - {item}.x", f"{item}.x -= {item}.width"]]
    other = rng.choice(sorted(placed - {item}) or [None])
    match rng.randrange(12):
        case 0:
            return [f"{item}.margin_left = {size}"], [
                [f"{item}.margin_right = {size}", f"{item}.margin_left = 0"],
                [f"{item}.margin_right = {item}.margin_left", f"{item}.margin_left = 0"],
            ]
        case 1:
            return [f"box.pad_left = {size}", "box.pad_right = 4"], [
                ["box.pad_left = 4", f"box.pad_right = {size}"],
                ["box.pad_left, box.pad_right = box.pad_right, box.pad_left"],
                ["box.pad_left = box.pad_right", "box.pad_right = box.pad_left"],
            ]
        case 2:
            return [f"{item}.arrow = '←'"], [[f"{item}.arrow = '→'"]]
        case 3:
            return [f"{item}.dx = {size}"], [[f"{item}.dx *= -1"], [f"{item}.dx = -({size})"]]
        case 4:
            line = f"{item}.y = {other}.x" if other else f"{item}.y = {size}"
            return [line], [[], [], [], [line], ["logo.x = width - logo.x"]]
        case 5 if item in placed:
            return [f"{item}.x += {size}"], flips + [[f"{item}.x -= 2 * ({size})"]]
        case 6 if other:
            return [f"box.cx = {other}.x + {other}.width / 2"], [[f"box.cx = {other}.x + {other}.width / 2"], ["box.cx = width - box.cx"]]
    placed.add(item)
    if other and rng.random() < 0.7:
        return [f"{item}.x = {other}.x + {other}.width + {size}"], flips + [
            [f"{item}.x = {other}.x - ({size}) - {item}.width"],
            [f"{item}.x = width - {other}.x - {other}.width - ({size}) - {item}.width"],
        ]
    return [f"{item}.x = {size}"], flips + [[f"{item}.x = width - {item}.width - ({size})"]]


def spoiled(lines, defaults):
    at = rng.randrange(len(lines))
    off = lines[at] if "," in lines[at] or "'" in lines[at] else f"{lines[at]} + 3"
    return rng.choice([[], defaults, lines[::-1], lines[:at] + lines[at + 1:], lines[:at] + [off] + lines[at + 1:]])


def layout():
    lines, placed, owed, test = START + ["  box.offset_x = 2"], set(), [], rng.choice(["rtl", "not rtl"])
    for left in reversed(range(rng.choice([1, 1, 2]))):
        for _ in range(rng.randint(1, 4)):
            defaults, ways = default(placed)
            lines += [f"  {line}" for line in defaults]
            way = rng.choice(ways)
            owed.append(spoiled(way, defaults) if way and rng.random() < 0.15 else way)
        if rng.random() < 0.3:
            rng.shuffle(owed)
        count = rng.randint(0, len(owed)) if left else len(owed)
        override = sum(owed[:count], []) + ["pass" if left else "box.offset_x = -2"]
        lines, owed = lines + [f"  if {test}:"] + [f"    {line}" for line in override], owed[count:]
    return lines


def is_mirrored(lines):
    names = {}
    exec("\n".join(lines), names)
    for gap in Fraction(17, 7), Fraction(997, 11):
        width, sizes = Fraction(10007, 3), [Fraction(211, 13), Fraction(307, 17), Fraction(401, 19), 0, 0]
        plain, overridden = runs = [[SimpleNamespace(width=size) for size in sizes] for _ in range(2)]
        for items in runs:
            names["place"](*items, width, gap, (items is overridden) == ("  if rtl:" in lines))
        if overridden.pop() != plain.pop():
            return False
        for ours, theirs in zip(map(vars, plain), map(vars, overridden)):
            for name, value in ours.items():
                match name:
                    case "x": wanted = width - ours["width"] - value
                    case "cx": wanted = width - value
                    case "dx" | "offset_x": wanted = -value
                    case _: wanted = ARROWS.get(value, value)
                opposite = name.replace("left", "right") if "left" in name else name.replace("right", "left")
                if theirs.get(opposite) != wanted or (opposite not in ours and theirs[name] == value):
                    return False
    return True


def problem_of(entry):
    override = re.search(r"branch at line (\d+)$", entry.title)
    return entry.line, int(override[1]) if override else 0, entry.quotes["expected"]


def reports(layouts):
    """Lists each layout's problems, as its line, the override that lacks a line if any, and what's expected."""
    report = report_on(["\n".join(lines) for lines in layouts])
    assert f" in {len(layouts):,} pairs of branches" in report.summary, report.summary
    return [[problem_of(entry) for entry in entries if entry.quotes] for entries in report.entries]


def with_replaced(line, expected):
    targets, _, values = line.strip().partition(" = ")
    if "," not in targets or not values:
        return f"    {expected}"
    target, value = expected.split(" = ")
    pairs = zip(targets.split(", "), map(ast.unparse, ast.parse(values, mode="eval").body.elts))
    return f"    {targets} = " + ", ".join(value if each == target else old for each, old in pairs)


def placings(lines, missing):
    """Tries each missing line at each place in its override, starting from the end."""
    if not missing:
        yield [text for _, text in lines]
        return
    (_, override, expected), *rest = missing
    start = end = [number for number, _ in lines].index(override) + 1
    while end < len(lines) and lines[end][1].startswith("    "):
        end += 1
    for at in range(end, start - 1, -1):
        yield from placings(lines[:at] + [(None, f"    {expected}")] + lines[at:], rest)


def mended(lines, problems):
    numbered = list(enumerate(lines, 1))
    for line, override, expected in problems:
        if not override:
            numbered[line - 1] = line, with_replaced(numbered[line - 1][1], expected)
    result = next(filter(is_mirrored, placings(numbered, [problem for problem in problems if problem[1]])), None)
    assert result, "\n".join(["the advice doesn't mend", *lines, *map(str, problems)])
    return result


layouts = sorted((layout() for _ in range(LAYOUTS)), key=len)
found = reports(layouts)
assert LAYOUTS // 5 < found.count([]) < LAYOUTS * 4 // 5, found.count([])
for lines, problems in zip(layouts, found):
    assert is_mirrored(lines) == (not problems), "\n".join(["the verdict is wrong", *lines, *map(str, problems)])

layouts = [mended(*both) for both in zip(layouts, found)]
for lines, problems in zip(layouts, reports(layouts)):
    assert not problems, "\n".join(["the advice isn't accepted", *lines, *map(str, problems)])
