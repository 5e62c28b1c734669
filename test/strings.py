#!/usr/bin/env python3
"""Checks the advice on strings and lists that are joined, by running it.

It has to build the mirror image of what the left-to-right code does, or else say that it needs a
value that's gone. A declaration whose unit is joined on stays as it is.
"""
import itertools
from types import SimpleNamespace

from harness import advice_in, report_on

# Each piece of code, and what its mirror image comes to.
PIECES = {
    '"margin-left: 4px;"': "margin-right: 4px;",
    '"color: red;"': "color: red;",
    'f"margin-left: {gap}px;"': "margin-right: 3px;",
    '"margin-left: %dpx;" % gap': "margin-right: 3px;",
    '("float: left;" if gap else "")': "float: right;",
    'rule': "clear: right;",
    '"padding: 0 12px 0 4" + unit': "padding: 0 12px 0 4em;",
    '("top: 0;" + "padding: 0 1px 0 -0.5") + unit': "top: 0;padding: 0 1px 0 -0.5em;",
    'f"top: {gap}; margin: 0 1px 0 2px; padding: 0 1px 0 0" + unit': "top: 3; margin: 0 2px 0 1px; padding: 0 1px 0 0em;",
    '"padding: 0 12px 0 4px" + end': "padding: 0 4px 0 12px;",
    '"padding: 0 0 0 4px" + end': "padding: 0 4px 0 0 ;",
}
SETUP = 'rule = "clear: left;"'
STEPS = ["a.css += {}", "a.css = a.css + {}"]


def run(lines):
    names = {"a": SimpleNamespace(css="old;", rows=[]), "gap": 3, "unit": "em;", "end": ";"}
    exec("\n".join(lines), names)
    return names["a"].css + "".join(names["a"].rows)


# Each case has the defaults, the lines of the override so far, and what they should come to.
cases = [(['a.rows += ["left"]'], [], "old;right")]
for (first, second), step in itertools.product(itertools.permutations(PIECES, 2), STEPS):
    lines, wanted = [step.format(first), step.format(second)], PIECES[first] + PIECES[second]
    setup = [SETUP] if "rule" in (first, second) else []
    cases += [(setup + lines, [], "old;" + wanted)]
    cases += [(setup + ['a.css = "new;"'] + lines, start, "new;" + wanted) for start in ([], ['a.css = "new;"', 'a.css += ""'])]

report = report_on([
    f"def f():\n  b.dx = 1; {'; '.join(defaults)}\n  if rtl: {'; '.join(['b.dx = -1', *start])}\n"
    for defaults, start, _ in cases
])
assert report.exit_code == 1, report.summary
for (defaults, start, wanted), entries in zip(cases, report.entries):
    line = (advice_in(entries) or ["pass"])[-1]
    if "# with the values that it reads" in line:
        assert wanted.startswith("old;"), (defaults, start, line)
        run(defaults + [line])
    else:
        assert run(defaults + start + [line]) == wanted, (defaults, start, line)
