#!/usr/bin/env python3
"""Checks the verdicts on loops that jump out between their steps, by running them.

Each loop is right in itself, and has made-up code around it that may read x or set it afresh. Python
takes many ways through the function, which should be reported just if one of them isn't mirrored.
"""
import random
import re
from contextlib import nullcontext, suppress
from textwrap import indent
from types import SimpleNamespace

from harness import arm, holds, report_on, rng, setting

FUNCTIONS = setting("FUNCTIONS", 400)
WIDTH = 1000

LTR = "for tab in tabs:\n  tab.x = x\n  if tab.is_last():\n    {}\n  x += tab.width + gap\n"
RTL = "for tab in tabs:\n  x -= tab.width\n  tab.x = x\n  if tab.is_last():\n    {}\n  x -= gap\n"
AFRESH = "x = page.centerx\n"
PLAIN = [AFRESH, "page.mark(x)\n"] * 2 + ["names = [x for x in page.rows()]\n", "sorted(page.rows(), key=lambda x: x)\n"]
COMPOUND = [
    ["if page.chance():"],
    ["if page.chance():", "else:"],
    ["if page.chance():", "elif page.chance():", "else:"],
    ["for row in page.rows():"],
    ["for row in page.rows():", "else:"],
    ["while page.chance():"],
    ["with lock:"],
    ["with suppress(page.caught()):"],
    ["try:", "except page.caught():"],
    ["try:", "except page.caught():", "else:"],
    ["try:", "finally:"],
]


class Trouble(Exception):
    pass


class Page:
    """Makes a run's choices, and logs its marks as the left-to-right layout would have them.

    Whatever the code around the loop asks of it may raise.
    """

    def __init__(self, rtl, seed):
        self.rtl, self.random, self.marks = rtl, random.Random(seed).random, []

    def log(self, x):
        self.marks.append(WIDTH - x if self.rtl else x)

    def toss(self):
        return self.random() < 0.5

    def risk(self, answer):
        if self.random() < 0.1:
            raise Trouble
        return answer

    def caught(self):
        return Trouble if self.random() < 0.8 else ()

    def chance(self):
        return self.risk(self.toss())

    def rows(self):
        return self.risk(range(self.toss() + self.toss()))

    def mark(self, x):
        self.risk(self.log(x))

    @property
    def centerx(self):
        return self.risk(WIDTH // 2)


def exits_in(header, exits):
    return ["return", "break", "continue"] if header.startswith(("for", "while")) else exits


def filler(depth, exits):
    draw = rng.random()
    if draw < 0.3 and depth:
        return "".join(arm(header, filler(depth - 1, exits_in(header, exits))) for header in rng.choice(COMPOUND))
    return arm("if page.chance():", rng.choice(exits) + "\n") if draw > 0.85 else rng.choice(PLAIN)


def around(middle, depth, exits):
    """Puts code before and after `middle`, and nests it."""
    if depth:
        first, *others = rng.choice(COMPOUND)
        middle = arm(first, around(middle, depth - 1, exits_in(first, exits)))
        middle += "".join(arm(header, filler(1, exits)) for header in others)
    return rng.choice(["", AFRESH, filler(1, exits)]) + middle + "".join(filler(1, exits) for _ in range(rng.randrange(3)))


def function():
    branch, jump = around("@\n", rng.randrange(2), ["return"]), rng.choice(["break", "break", "return"])
    ltr, rtl = (filled(branch, loop.format(jump)) for loop in (LTR, RTL))
    pair = arm("if rtl:", rtl) + arm(rng.choice(["else:", "if not rtl:"]), ltr)
    return arm("def place(rtl, page, tabs, gap, x):", filled(around("@\n", rng.randrange(2), ["return"]), pair))


def filled(code, middle):
    return re.sub(r"( *)@\n", lambda found: indent(middle, found[1]), code)


def is_mirrored(code, ways):
    names = {"lock": nullcontext(), "suppress": suppress, "Trouble": Trouble}
    exec(code.replace("tab.x = x", "page.log(x + tab.width / 2)"), names)

    def marks(rtl, seed):
        page = Page(rtl, seed)
        with suppress(Trouble):
            names["place"](rtl, page, [SimpleNamespace(width=30, is_last=page.toss)] * 3, 7, WIDTH // 2)
        return page.marks

    return all(marks(False, seed) == marks(True, seed) for seed in range(ways))


functions = [function() for _ in range(FUNCTIONS)]
reported = {code for code, entries in zip(functions, report_on(functions).entries) if entries}
# Some ways are rare, so it looks longer before it calls a report false.
wrong = {code for code in functions if not is_mirrored(code, 20_000 if code in reported else 500)}
assert FUNCTIONS // 5 <= len(wrong) <= FUNCTIONS * 4 // 5, len(wrong)
results = [
    holds("A correct loop isn't reported for its jump", reported - wrong),
    holds("A jump never hides a mistake", wrong - reported),
]
raise SystemExit(0 if all(results) else 1)
