#!/usr/bin/env python3
"""Checks the verdicts on branches whose statements come in another order, by running them.

Each statement has its true mirror image in the other branch, so only the order can be wrong.
"""
import re
from contextlib import nullcontext
from itertools import combinations, product

from harness import holds, report_on, rng, setting

PAIRS = setting("PAIRS", 2000)
WIDTH = 1000

MIRRORED = [
    ("a.x = gap", "a.x = width - a.width - gap"),
    ("b.x = a.x + a.width", "b.x = a.x - b.width"),
    ("b.x += count", "b.x -= count"),
    ("a.pad_left = sizes[0]", "a.pad_right = sizes[0]"),
    ("if wide: b.pad_left = gap", "if wide: b.pad_right = gap"),
]
ALIKE = [
    "gap = 3",
    "gap *= 2",
    "gap //= 3",
    "gap, count = divmod(47, 6)",
    "count = gap + 1",
    "for count in range(3): log(count)",
    "for gap in range(gap + 2): log(9)",
    "with held(5) as gap: log(8)",
    "log(count := 11)",
    "log(gap)",
    "log(1)",
    "sizes[0] = 13",
    "sizes[first] = 17",
    "b.y = sizes[first]",
    "a.y = count",
    "if wide: log(2)",
    "if wide: a.y = 1",
    "for n in range(2): log(3)",
    "for n in range(2): log(n + 4)",
    "if hidden: return 0",
    "if hidden: continue",
    "if wide: break",
]
STATEMENTS = MIRRORED + [(line, line) for line in ALIKE]


class Unknowable(Exception):
    """Nothing says which of an item's two widths the code before the branches placed it by."""


class Item:
    """Until it's placed it's in the middle, which is its own mirror image."""

    def __init__(self, width):
        self.width = self.first_width = width

    def __getattr__(self, name):
        if self.width != self.first_width:
            raise Unknowable
        return self.fields()[name]

    def fields(self):
        return {"x": (WIDTH - self.width) // 2} | vars(self)


def outcomes(lines):
    """Lists what a branch leaves behind, for each way through it."""
    names = {"width": WIDTH, "held": nullcontext, "first": 0}
    body = "".join(f"    {line}\n" for line in lines)
    exec(f"def place(a, b, sizes, log, wide, hidden, gap=20, count=50):\n  for _ in 'a':\n{body}  return gap, count", names)
    for flags in product([False, True], repeat=2):
        items, sizes, log = [Item(30), Item(70)], [19], []
        result = names["place"](*items, sizes, log.append, *flags)
        yield [item.fields() for item in items], (sizes, sorted(log), result)


def mirror_image(item):
    return {name.replace("left", "right"): value for name, value in item.items()} | {"x": WIDTH - item["x"] - item["width"]}


def is_wrong(ltr, rtl):
    try:
        return [(list(map(mirror_image, items)), rest) for items, rest in outcomes(ltr)] != list(outcomes(rtl))
    except Unknowable:
        return False


def source(ltr, rtl):
    return "\n  ".join(["def place():", "\n    ".join(["if rtl:", *rtl]), "\n    ".join(["else:", *ltr])]) + "\n"


def verdicts(pairs):
    """Lists each pair's source, and whether it's reported."""
    sources = [source(*pair) for pair in pairs]
    return zip(sources, map(bool, report_on(sources).entries))


def shuffled(block):
    return joined([ltr for ltr, _ in block]), joined([rtl for _, rtl in rng.sample(block, len(block))])


def joined(lines):
    """May write two assignments in a row as one, which works out both values before it sets either."""
    at = rng.randrange(len(lines) - 1)
    first, second = (re.fullmatch(r"(\S+) = (.*)", line) for line in lines[at:at + 2])
    if first and second and rng.random() < 0.5:
        lines[at:at + 2] = [f"{first[1]}, {second[1]} = {first[2]}, {second[2]}"]
    return lines


def are_unrelated(block):
    names = [set(re.findall(r"\b(?:a|b|gap|count|sizes)\b", ltr)) for ltr, _ in block]
    has_jump = any(re.search("return|continue|break", ltr) for ltr, _ in block)
    return not has_jump and all(first.isdisjoint(second) for first, second in combinations(names, 2))


blocks = [rng.sample(STATEMENTS, rng.randint(2, 4)) for _ in range(PAIRS)]
right = [shuffled(block) for block in blocks if are_unrelated(block)]

# These also give an item a new width, before or after it's placed.
resized = [[MIRRORED[0], ("a.width = 24", "a.width = 24"), rng.choice(STATEMENTS[1:])] for _ in range(PAIRS // 5)]
blocks += [rng.sample(block, len(block)) for block in resized]
wrong = [pair for pair in map(shuffled, blocks) if is_wrong(*pair)]
assert len(right) >= PAIRS // 10 and len(wrong) >= PAIRS // 10

results = [
    holds("Unrelated statements may be in any order", [code for code, found in verdicts(right) if found]),
    holds("What isn't a mirror image is reported", [code for code, found in verdicts(wrong) if not found]),
]
raise SystemExit(0 if all(results) else 1)
