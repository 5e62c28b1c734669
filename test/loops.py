#!/usr/bin/env python3
"""Checks the verdicts on loops whose steps are split or moved, by running the loops.

It makes up pairs of loops that take the same steps at different points, with statements of all
kinds around them. Python runs both, and so says whether a pair is a mirror image.
"""
import ast
import random
import re
from collections import Counter, namedtuple
from contextlib import nullcontext
from functools import lru_cache
from types import SimpleNamespace

from harness import report_on, rng, setting

PAIRS = setting("PAIRS", 200)
WIDTH = 1000

PLACE_TAB = "tab.x = x"
AMOUNTS = ["tab.width", "gap", "3", "tab.pad", "2 * gap"]
HEADERS = ["if tab.is{n}:", "for dot in range(tab.is{n} + 1):", "with lock:"]

# Lines that read x, with their mirror images. In those, {x} is the mirror image of the other x.
READERS = [
    ("{item}.x = x + {n}", "{item}.x = {x} - {n} - {item}.width"),
    ("{item}.move(x + {n}, 0)", "{item}.move({x} - {n} - {item}.width, 0)"),
    ("{item}.set_x(x)", "{item}.set_x({x} - {item}.width)"),
    ("draw({item}, x=x)", "draw({item}, x={x} - {item}.width)"),
    ("mark({n}, x + {n})", "mark({n}, {x} - {n})"),
    ("spot({n}, x)", "spot({n}, {x})"),
    ("tab.shade{n} = 1 if x > 150 else 2", "tab.shade{n} = 1 if {x} < width - 150 else 2"),
    ("assert x + {n}0 >= 150 or tab", "assert {x} - {n}0 <= width - 150 or tab"),
]
# These are told apart by tens, so that no drift turns one into another.
CONDITIONS = [
    ("if x + {n}0 > 150:", "if {x} - {n}0 < width - 150:"),
    ("if tab.is{n} or x + tab.width < 200:", "if tab.is{n} or {x} - tab.width > width - 200:"),
    ("while again({n}) and x < 200:", "while again({n}) and {x} > width - 200:"),
]
OVERFLOW = ("if x + tab.width > 200 + {n}0:", "if {x} - tab.width < width - 200 - {n}0:")
HARMLESS = [
    ["seen[tab.name] = tab"],
    ["assert tab.name"],
    ["yield tab"],
    ["tab.clock{n}_left = 1  # mirror: fixed"],
    ["tab.font{n} = 1  # mirror: ignore"],
    ["names = [x.real for x in range(3)]"],
    ["for dot in range(3):", "  if dot:", "    break"],
]
SPOILERS = [
    ["if tab.is{n}:", "  continue"],
    ["if tab.is{n}:", "  break"],
    ["if tab.is{n}:", "  return"],
    ["gap = gap * 2"],
    ["gap += 1"],
    ["gap *= 2"],
    ["tab.pad = 7"],
    ["tab = other"],
    ["for gap in range(2, 4):", "  pass"],
]
UNEVEN = [(["x = 9"], ["x = width - 9"]), (["x += 1"], ["x -= 2"]), (["x += 1"], ["pass"]), (["pass"], ["x -= 1"])]

# `place` is among the right-to-left lines, and `ltr_place` among the others. Either may be None.
Problem = namedtuple("Problem", "place ltr_place quotes")
Line = namedtuple("Line", "place text body")


class Maker:
    """Makes one pair. Its right-to-left lines are `right`, unless one is swapped for a `wrong` one."""

    def __init__(self, spoiled):
        self.spoiled = spoiled
        self.places_tab = rng.random() < 0.5
        self.count = 0
        self.wrong = {}

    def block(self, depth, back):
        """`back` is what to add to the right-to-left x, to get the mirror image of the other."""
        size = rng.randint(1, 4 - depth)
        amounts = rng.sample(AMOUNTS, rng.randint(1, 3)) if depth == 0 or rng.random() < 0.3 else []
        slots = [(amount, rng.randint(0, size), rng.randint(0, size)) for amount in amounts]
        ltr, rtl = [], []
        for slot in range(size + 1):
            ltr += steps("+", [amount for amount, left, _ in slots if left == slot])
            rtl += steps("-", [amount for amount, _, right in slots if right == slot])
            if slot < size:
                here = back + "".join(f" + {amount}" for amount, left, right in slots if right <= slot < left)
                here += "".join(f" - {amount}" for amount, left, right in slots if left <= slot < right)
                left, right = self.statement(depth, here)
                ltr, rtl = ltr + left, rtl + right
        return ltr, rtl

    def statement(self, depth, back):
        self.count += 1
        n, draw = self.count, rng.random()
        if self.spoiled and rng.random() < 0.3:
            same = [line.format(n=n) for line in rng.choice(SPOILERS)]
            left, right = self.reader(OVERFLOW, back)
            jump = rng.choice(["  break", "  continue"])
            return rng.choice([(same, same)] * 5 + [([left, jump], [right, jump])] + UNEVEN)
        if draw < 0.3 and depth < 2:
            header = rng.choice(HEADERS).format(n=n)
            arms = [self.reader(rng.choice(CONDITIONS), back) if rng.random() < 0.4 else (header, header)]
            word = arms[0][0].split()[0]
            arms += [("else:", "else:")] if word != "with" and rng.random() < 0.4 else []
            # Where just one arm runs, one branch may have a step in each that the other has after them.
            has_one_way = word == "with" or word == "if" and len(arms) == 2
            moved = [f"x += {rng.choice(AMOUNTS)}"] if has_one_way and rng.random() < 0.4 else []
            ltr, rtl = [], []
            for ltr_header, rtl_header in arms:
                left, right = self.block(depth + 1, back)
                ltr, rtl = ltr + [ltr_header] + indented(left + moved), rtl + [rtl_header] + indented(right)
            return ltr, rtl + [line.replace("+=", "-=") for line in moved]
        if draw < 0.45:
            same = [line.format(n=n) for line in rng.choice(HARMLESS)]
            return same, same
        if draw < 0.55:
            left, right = f"tab.margin{n}_left = 3", f"tab.margin{n}_right = 3"
            self.wrong[right] = left
        elif value_of(back) == value_of("+ tab.width") and rng.random() < 0.3:
            left = right = f"paint(tab, {n}, x)"  # Here x is the tab's left edge in both.
            self.wrong[right] = f"paint(tab, {n}, x + gap)"
        else:
            left, right = self.reader(rng.choice(READERS), back)
        return [left], [right]

    def reader(self, shapes, back):
        """Its wrong line forgets the steps that just one branch has taken, if that makes it wrong."""
        left, right = (shape.format(n=self.count, item=f"tab.item{self.count}", x="{}") for shape in shapes)
        # After a step back by a width, a bare x may be either edge, unless the loop assigns tab.x.
        is_bare = shapes[1].startswith("spot") and not self.places_tab
        excused = [0, value_of("+ tab.width")] if is_bare else [0]
        self.wrong[right.format(f"x{back}")] = right.format(f"x{back} + gap" if value_of(back) in excused else "x")
        return left, right.format(f"x{back}")

    def pair(self):
        ltr, rtl = self.block(0, "")
        if self.places_tab:
            ltr, rtl = [PLACE_TAB] + ltr, [f"{PLACE_TAB} - tab.width"] + rtl
        loop = ["for tab in tabs:"]
        return ["x = 0"] + loop + indented(ltr), ["x = width"] + loop + indented(rtl)


def steps(sign, amounts):
    if amounts and rng.random() < 0.5:
        amounts = [" + ".join(amounts)]
    return [rng.choice([f"x {sign}= {amount}"] * 3 + [f"x = x {sign} ({amount})"]) for amount in amounts]


def value_of(terms):
    return eval(f"0{terms}", {"gap": 10_000, "tab": SimpleNamespace(width=1_000_000, pad=100)})


def indented(lines):
    return ["  " + line for line in lines]


class Thing:
    """Has every attribute, and logs what's stored in it."""

    def __init__(self, name, log):
        vars(self).update(name=name, log=log)

    def __getattr__(self, field):
        name = f"{self.name}.{field}"
        size = random.Random(name).randrange(11, 99)
        return Thing(name, self.log) if field.startswith("item") else size % 2 if field.startswith("is") else size

    def __setattr__(self, field, value):
        vars(self)[field] = value
        self.log.append((self, field, value))

    def move(self, x, y=0):
        self.x = x

    set_x = move


class Comparisons(ast.NodeTransformer):
    """Logs by how much each comparison holds, so that a wrong one shows even if it comes out the same."""

    def visit_Compare(self, node):
        sides = [node.left, *node.comparators]
        larger, smaller = map(ast.unparse, sides if isinstance(node.ops[0], ast.Gt | ast.GtE) else sides[::-1])
        relation = ">" if isinstance(node.ops[0], ast.Gt | ast.Lt) else ">="
        return ast.parse(f"logged(({larger}) - ({smaller})) {relation} 0", mode="eval").body


def run(lines, seed):
    """Returns what a branch stores, draws and compares, and where x ends up."""
    log, end, turns = [], [], Counter()
    page = Thing("page", log)
    names = {"width": WIDTH, "lock": nullcontext(), "seen": {}, "other": Thing("other", log), "end": end}
    names |= {
        "draw": Thing.move,
        "paint": lambda tab, n, x: log.append((tab, "bare x", x)),
        "spot": lambda tab, n, x: log.append((tab, "bare point", x)),
        "mark": lambda n, x: log.append((page, "point", x)),
        "logged": lambda margin: log.append((page, "comparison", margin)) or margin,
        "again": lambda n: turns.update([n]) or turns[n] % 3,
    }
    exec(compiled(tuple(lines)), names)
    list(names["place"]([Thing(f"tab{seed}{n}", log) for n in range(4)], 7 + seed))
    return log, end[0]


@lru_cache
def compiled(lines):
    lines = [line.replace("spot(", "spot(tab, ") for line in lines]  # So that it can log whose width applies.
    body = ["try:", *indented([*lines, "yield"]), "finally:", "  end.append(x)"]
    tree = Comparisons().visit(ast.parse("\n".join(["def place(tabs, gap):", *indented(body)])))
    return compile(tree, "loop", "exec")


def mirror_images(thing, field, value, open_fields):
    if field not in ("x", "point", "bare x", "bare point"):
        return [(thing.name, field.replace("left", "right") if field.startswith("margin") else field, value)]
    sizes = [0, thing.width] if field in open_fields else [0] if "point" in field else [thing.width]
    return [(thing.name, field, WIDTH - value - size) for size in sizes]


def is_mirror_image(ltr, rtl, either_edge=False, reads_end=True):
    """`either_edge` allows that a call which is given a bare x doesn't say which edge of the tab that is."""
    open_fields = [] if not either_edge else ["bare x"] if PLACE_TAB in map(str.strip, ltr) else ["bare x", "bare point"]
    for seed in range(6):
        (left, left_end), (right, right_end) = run(ltr, seed), run(rtl, seed)
        if len(left) != len(right):
            return False
        if any((thing.name, *rest) not in mirror_images(*entry, open_fields) for entry, (thing, *rest) in zip(left, right)):
            return False
        if reads_end and right_end != WIDTH - left_end:
            return False
    return True


def source(ltr, rtl, reads_end=True):
    pair = ["if rtl:", *indented(rtl), "else:", *indented(ltr)]
    body = ["try:", *indented(pair), "finally:", "  end.append(x)" if reads_end else "  pass"]
    return "\n".join(["def place(tabs, gap):", *indented(body), ""])


def problem_of(entry, rtl):
    ltr_lines = re.findall(r"# line (\d+)$", entry.quotes.get("ltr", ""))
    places = [int(line) - 4 for line in [entry.line, *ltr_lines]]
    place = next((each for each in places if each < len(rtl)), None)
    ltr_place = next((each - len(rtl) - 1 for each in places if each > len(rtl)), None)
    return Problem(place, ltr_place, entry.quotes)


def reports(pairs, reads_end):
    """For each pair, lists its problems."""
    found = report_on([source(*pair, reads_end) for pair in pairs]).entries
    return [[problem_of(entry, rtl) for entry in entries if entry.quotes] for (_, rtl), entries in zip(pairs, found)]


def check(cases, rules, reads_end=True):
    """Each case is a pair, and then whatever else the rules need."""
    reported = list(zip(cases, reports([case[:2] for case in cases], reads_end)))
    all_hold = True
    for rule, holds in rules.items():
        if broken := [(case, found) for case, found in reported if not holds(found, *case)]:
            case, found = min(broken, key=lambda each: len(source(*each[0][:2])))
            print(f"{rule}: false of {len(broken)} of {len(cases)} pairs, such as", source(*case[:2]), *found, sep="\n")
            all_hold = False
    return all_hold


def with_mistakes(maker, ltr, rtl):
    places = [place for place, line in enumerate(rtl) if line.strip() in maker.wrong]
    places = sorted(rng.sample(places, min(len(places), rng.randint(1, 2))))
    wrong = list(rtl)
    for place in places:
        wrong[place] = rtl[place].replace(rtl[place].strip(), maker.wrong[rtl[place].strip()])
    return ltr, wrong, places


def with_stray_step(*pair):
    """Moves one step of either branch to any place in the loop, at any depth."""
    pair, side = list(map(list, pair)), rng.randrange(2)
    lines = pair[side]
    at = rng.choice([at for at, line in enumerate(lines) if is_step(line.strip())])
    step = lines[at].strip()
    lines[at] = lines[at].replace(step, "pass")
    to = rng.choice([to for to in range(2, len(lines) + 1) if not lines[to - 1].endswith(":")] + [2])
    indent = rng.choice([line for line in lines[to - 1:to + 1] if line[0] == " " and line.strip() != "else:"])
    lines.insert(to, indent.replace(indent.strip(), step))
    return pair


def is_step(line):
    return re.match(r"x [-+]= |x = x [-+] ", line)


def outline(lines, start=0):
    """Lists a block's lines, each with the block inside it."""
    heads = [at for at, line in enumerate(lines) if line[0] != " "]
    return [
        Line(start + at, lines[at], outline([line[2:] for line in lines[at + 1:end]], start + at + 1))
        for at, end in zip(heads, heads[1:] + [len(lines)]) if lines[at] != "pass"
    ]


def apart(block):
    """Lists a block's steps, each with how many other lines come before it, and then those lines."""
    found, others = [], []
    for line in block:
        if is_step(line.text):
            found.append((len(others), line))
        else:
            others.append(line)
    return found, others


def amount_of(step):
    return value_of("+" + re.sub(r"^x (?:= x )?([-+])=? (.*)", r"\1(\2)", step.text))


def follow_advice(ltr, rtl, problems):
    """Does just what the problems say to a right-to-left block, and returns its lines.

    What's expected is written in, and a step that only this branch has is deleted. Steps stay where
    they are, unless the block is said to be in another order. Then they go where the English ones are.
    """
    (ltr_steps, ltr_others), (rtl_steps, rtl_others) = apart(ltr), apart(rtl)
    advice = [problem for problem in problems if "expected" in problem.quotes]
    by_place = {problem.place: problem for problem in advice}
    by_ltr_place = {problem.ltr_place: problem for problem in advice}
    is_moved = any(problem.place == line.place for problem in problems if problem not in advice for line in rtl)

    slots = [[] for _ in range(len(rtl_others) + 1)]
    right_ones = [(slot, step) for slot, step in ltr_steps if step.place not in by_ltr_place]
    for slot, step in ltr_steps:
        if problem := by_ltr_place.get(step.place):
            own_slots = [own for own, line in rtl_steps if line.place == problem.place and not is_moved]
            slots[(own_slots + [slot])[0]].append(problem.quotes["expected"])
    for slot, step in rtl_steps:
        if step.place not in by_place:
            if is_moved:
                counterpart = next(each for each in right_ones if amount_of(each[1]) == -amount_of(step))
                slot = right_ones.pop(right_ones.index(counterpart))[0]
            slots[slot].append(step.text)

    lines = slots[0]
    for left, right, following in zip(ltr_others, rtl_others, slots[1:], strict=True):
        lines.append(by_place[right.place].quotes["expected"] if right.place in by_place else right.text)
        lines += indented(follow_advice(left.body, right.body, problems)) if right.text.endswith(":") else []
        lines += following
    return lines or ["pass"]


def is_mended(found, ltr, rtl, places=None):
    """Only steps that add up, each in its place, show which edge a bare x is. Otherwise it's taken for a point."""
    either_edge = places is None or any("expected" not in problem.quotes for problem in found)
    try:
        return is_mirror_image(ltr, follow_advice(outline(ltr), outline(rtl), found), either_edge)
    except (NameError, SyntaxError, StopIteration):
        return False


def is_not_hidden(found, ltr, rtl):
    return bool(found) or is_mirror_image(ltr, rtl, either_edge=True)


def is_exact(found, ltr, rtl, places):
    """Each mistake is one problem, which quotes its line."""
    # A wrong f(x) needs no mirroring, so it's put down to the order of the steps if nothing else is wrong with them.
    if any(re.search(r"spot\(\d+, x\)", rtl[place]) for place in places):
        if any("expected" not in problem.quotes for problem in found):
            return True
    quoted = [(problem.place, problem.quotes.get("rtl")) for problem in found if "expected" in problem.quotes]
    return len(found) == len(places) and quoted == [(place, rtl[place].strip()) for place in places]


makers = [Maker(spoiled=False) for _ in range(PAIRS)]
right = [maker.pair() for maker in makers]
assert all(is_mirror_image(*pair) for pair in right)
wrong = [with_mistakes(maker, *pair) for maker, pair in zip(makers, right)]

# Some of these are mirror images all the same. Half have mistakes as well.
makers = [Maker(spoiled=True) for _ in range(4 * PAIRS)]
spoiled = [maker.pair() for maker in makers]
spoiled[::2] = [with_mistakes(maker, *pair)[:2] for maker, pair in zip(makers[::2], spoiled[::2])]
assert sum(not is_mirror_image(*pair) for pair in spoiled[1::2]) >= PAIRS // 2

strayed = [with_stray_step(*pair) for pair in right * 2]
assert sum(not is_mirror_image(*pair) for pair in strayed) >= PAIRS // 2

verdicts = [
    check(right, {"A mirror image isn't reported": lambda found, *_: not found}),
    check(wrong, {"Just the mistakes are reported": is_exact, "The advice mends them": is_mended}),
    check(strayed, {"A step in the wrong place is reported": is_not_hidden}),
    check(spoiled, {
        "What isn't a mirror image is reported": is_not_hidden,
        "The advice mends steps that are spoiled or don't add up": is_mended,
    }),
    check(spoiled, {
        "A jump hides nothing where x isn't read at the end":
            lambda found, *pair: found or is_mirror_image(*pair, either_edge=True, reads_end=False),
    }, reads_end=False),
]
raise SystemExit(0 if all(verdicts) else 1)
