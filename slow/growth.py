#!/usr/bin/env python3
"""Checks that no line stalls the run, whatever it nests or multiplies, and however often.

Each made-up line is grown until the program refuses it, so the slowest that it accepts is among
those that are timed.
"""
import os
import random
import subprocess

# Set PROGRAM, and run this in an empty folder. For a longer search, set these two as well.
MIXTURES = int(os.environ.get("MIXTURES", 40))
rng = random.Random(int(os.environ.get("SEED", 1)))
SECONDS = 10
MAX_COUNT = 128

# Each $ is the line so far, and each @ is a new number.
SHAPES = [
    "f($).x",
    "f($).view",
    "f(width=$)",
    "f(x=$).x",
    "f(x=@, width=$)",
    "Rect(@, 0, $, 0)",
    "f(x + $)",
    "($).move(x, @)",
    "col_x[$]",
    "$ * (a@ + b@)",
    "$ * a@.x",
    "$ * held@",
    "$ * max(a@, b@)",
    "$ * (a@ if c@ else b@)",
    "f(($) * (a@ + b@))",
    "(a@ + b@) / ($)",
    "f(a@ if c@ else $)",
    "(a@.x if $ else b@)",
    "(a@.x if c@ else $)",
    "(@ if c@ else $)",
    "max(a@, @ if c@ else $)",
    "min(a@.x, @ - ($))",
    "abs(a@.x - ($))",
    "(a@.x < ($))",
    "math.ceil($ + @)",
    "$ * float(a@.x)",
    "$ * f(a@.x)",
    "max([a@.x, $])",
    "min($ for k in kids)",
    "(a@.x or $)",
    "(($) or @)",
    "(a@.x - ($) or b@.x)",
    "(($) + a@.x + b@.x) // 3",
    "lerp(a@.x, $, t)",
    "floor(f($))",
    "(a@ < ($) < b@)",
]
STATEMENTS = ["icon.x = $", "margin_left = $", "draw($)", "x = f(x, $)", "x += $"]
PAIRS = [
    "if rtl:\n  {start}\n  for tab in tabs: x -= tab.width; tab.x = x; {line}; x -= gap\n"
    "else:\n  {start}\n  for tab in tabs: tab.x = x; {line}; x += tab.width + gap\n",
    "{start}\ntab.x = x; {line}\nif rtl: x = width - x; {line}\n",
]


def is_answered(pair, statement, shapes, count):
    line = "x"
    for number in range(count):
        line = shapes[number % len(shapes)].replace("@", str(number)).replace("$", line)
    held = [f"held{number} = a{number}.x" for number in range(count) if f"held{number}" in line]
    # It's slowest between split steps, and with widths that give the pair many readings.
    start, line = "; ".join([*held, "x = p.width + q.width + r.width + s.width"]), statement.replace("$", line)
    with open("odd.py", "w") as file:
        file.write(pair.format(start=start, line=line))
    try:
        done = subprocess.run([os.environ["PROGRAM"], "odd.py"], capture_output=True, text=True, timeout=SECONDS)
    except subprocess.TimeoutExpired:
        raise SystemExit(f"{statement} with {count} of {shapes} takes over {SECONDS} seconds") from None
    assert done.returncode == (2 if done.stderr.startswith("mirror-check: odd.py") else 1), done
    return done.returncode == 1


def grow(pair, statement, shapes):
    answered, refused = 0, MAX_COUNT
    while refused - answered > 1:
        count = (answered + refused) // 2
        answered, refused = (count, refused) if is_answered(pair, statement, shapes, count) else (answered, count)
    assert answered >= 4, f"{statement} is refused with just {refused} of {shapes}"


for pair in PAIRS:
    for shape in SHAPES:
        grow(pair, STATEMENTS[0], [shape])
    for _ in range(MIXTURES):
        grow(pair, rng.choice(STATEMENTS), rng.choices(SHAPES, k=rng.randint(2, 3)))
