#!/usr/bin/env python3
"""Checks the verdicts on made-up style sheets, and the advice.

Each sheet is written from a list of declarations, so the answer is known without reading it back.
The other direction's has to pass just if each left and right have traded places, and is otherwise
told to be the sheet in which they have.
"""
import ast
import re

from harness import advice_in, report_on, rng, setting

SHEETS = setting("SHEETS", 2000)

VALUES = ["0", "4px", "12px", "-1.5em", "10%", "auto", "calc(1em + 2px)", "max(0px, calc(50% - 1px))"]
STILL = ["font: bold 12px Noto Sans", "box-shadow: 0 2px 4px black", "margin: 1px 2px 3px", "padding: 0 {}px 0 4px"]
AROUND = ["$", "QLabel:hover {$}", "a { color: red }\nb, i {\n  $;\n}", "<p style='$'>Name</p>", "/* row */ $"]
LAYOUTS = [
    "if rtl: a.setStyleSheet({rtl!r})\nelse: a.setStyleSheet({ltr!r})",
    "a.setStyleSheet({rtl!r} if rtl else {ltr!r})",
    "a.setStyleSheet({ltr!r})\nif rtl: a.setStyleSheet({rtl!r})",
]


def declaration():
    """Returns one as it is, as it should be mirrored, and as someone wrote the other direction's."""
    if rng.random() < 0.3:
        return [rng.choice(STILL)] * 3
    start = rng.choice(["padding", "margin"]) + rng.choice([":", ": ", " :\n"])
    gaps = rng.choices([" ", " ", "  ", "\t", "\n  "], k=3) + [rng.choice(["", "", " ", " !important", "!important"])]
    top, right, bottom, left = sides = rng.choices(VALUES, k=4)
    mirrored = [top, left, bottom, right]
    written = rng.choice([mirrored] * 4 + [sides, rng.sample(sides, 4)])
    return [start + "".join(map(str.__add__, values, gaps)) for values in (sides, mirrored, written)]


def sheets():
    around, separator = rng.choice(AROUND), rng.choice([";", "; ", ";\n  "])
    declarations = [declaration() for _ in range(rng.randint(1, 4))]
    return [around.replace("$", separator.join(version)) for version in zip(*declarations)]


def source(ltr, mirrored, rtl):
    # An override's call only replaces a default that needs mirroring.
    return rng.choice(LAYOUTS[:2] if ltr == mirrored else LAYOUTS).format(ltr=ltr, rtl=rtl)


cases = [sheets() for _ in range(SHEETS)]
advice = [advice_in(entries) for entries in report_on([source(*case) for case in cases], timeout=30).entries]
assert SHEETS // 5 < sum(map(bool, advice)) < SHEETS * 4 // 5, sum(map(bool, advice))
for (ltr, mirrored, rtl), lines in zip(cases, advice):
    expected = [ast.literal_eval(re.fullmatch(r"a\.setStyleSheet\((.*)\)", line)[1]) for line in lines]
    assert expected == ([] if rtl == mirrored else [mirrored]), (ltr, rtl, expected)

# A sheet of 5,000 rules with one mistake, and long strings whose brackets and comments never close.
rules = "a { padding: 0 1px 0 2px }\n" * 5000
for ltr, rtl, problems in [
    (rules, rules.replace("1px 0 2px", "2px 0 1px", 4999), "1 problem"),
    *[(scrap * 20000, scrap * 20000, "0 problems") for scrap in ["margin: (\n", "margin: /* "]],
]:
    report = report_on([LAYOUTS[0].format(ltr=ltr, rtl=rtl)], timeout=30)
    assert report.summary == f"{problems} in 1 pair of branches, in 1 file.", ltr[:30]
