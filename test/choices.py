#!/usr/bin/env python3
"""Checks that nothing which only one direction runs goes unmentioned, by running both directions.

It makes up functions that choose between the layouts in many ways, and only make calls that are
their own mirror images. So the two directions should make the same calls.
"""
from contextlib import nullcontext
from itertools import product

from harness import arm, report_on, rng, setting

FUNCTIONS = setting("FUNCTIONS", 2000)

TESTS = ["rtl", "not rtl", "lang == 'he'", "lang == 'en'", "wide", "rtl and wide", "not (wide or rtl)"]
CASES = ["'he'", "'en'", "'he' if wide", "_ if wide"]
HEADERS = ["if shown:", "with lock:", "for tab in 'ab':"]


def call():
    return rng.choice(["log(1)\n"] * 3 + ["log(2)\n"])


def choice(exits):
    match rng.randrange(3):
        case 0:
            headers = [f"elif {test}:" for test in rng.sample(TESTS, rng.randint(1, 3))] + rng.choice([[], ["else:"]])
            return "".join(arm(header, call()) for header in headers).removeprefix("el")
        case 1:
            cases = rng.sample(CASES, rng.randint(1, 3)) + rng.choice([[], ["_"]])
            return arm("match lang:", "".join(arm(f"case {case}:", call()) for case in cases))
    return arm(f"if {rng.choice(TESTS)}:", call() + rng.choice(exits)) + call() + rng.choice(["", "", *exits])


def block(depth, exits):
    if depth == 0:
        return choice(exits)
    header = rng.choice(HEADERS)
    inside = block(depth - 1, exits + ["continue\n"] * header.startswith("for"))
    return arm(header, inside) + rng.choice(["", "", call(), *exits])


def is_symmetric(code):
    def calls(lang, wide, shown):
        log = []
        exec(code + "place()", dict(lang=lang, rtl=lang == "he", wide=wide, shown=shown, lock=nullcontext(), log=log.append))
        return log

    return all(calls("he", *flags) == calls("en", *flags) for flags in product([False, True], repeat=2))


functions = [arm("def place():", block(rng.randrange(3), ["return\n"])) for _ in range(FUNCTIONS)]
passed = [code for code, entries in zip(functions, report_on(functions).entries) if not entries]
assert len(passed) >= FUNCTIONS // 10, len(passed)
unseen = [code for code in passed if not is_symmetric(code)]
assert not unseen, f"{len(unseen)} functions differ by direction, and pass with no note, such as\n{min(unseen, key=len)}"
