"""What the scripts share: making up code, running the built program on it, and reading the report.

To run a script by hand, set PROGRAM and start it in an empty folder. For a longer search, also set
SEED, and the count at the top of the script.
"""
import os
import random
import re
import subprocess
import tempfile
from collections import namedtuple
from pathlib import Path
from textwrap import indent

# A problem or a note. `quotes` has the lines under it by their labels, such as "expected".
Entry = namedtuple("Entry", "line title quotes")

# `entries` has a list for each file, and `summary` is the last line.
Report = namedtuple("Report", "entries summary exit_code")


def setting(name, default):
    return int(os.environ.get(name, default))


rng = random.Random(setting("SEED", 1))


def arm(header, body):
    return f"{header}\n{indent(body, '  ')}"


def report_on(sources, timeout=None):
    """Checks each source as a file of its own, in one run. None of them may be refused."""
    with tempfile.TemporaryDirectory(dir=".") as folder:
        for number, source in enumerate(sources):
            Path(folder, f"{number}.py").write_text(source)
        done = subprocess.run([os.environ["PROGRAM"], folder], capture_output=True, text=True, timeout=timeout)
    assert done.returncode in (0, 1), done.stderr

    entries = [[] for _ in sources]
    entry = rf"^{re.escape(folder)}/(\d+)\.py:(\d+): (.*)\n((?:  .*\n)*)"
    for number, line, title, quotes in re.findall(entry, done.stdout, re.M):
        entries[int(number)].append(Entry(int(line), title, dict(re.findall(r"  (\w+): +(.*)", quotes))))
    return Report(entries, done.stdout.splitlines()[-1], done.returncode)


def advice_in(entries):
    return [entry.quotes["expected"] for entry in entries if "expected" in entry.quotes]


def holds(rule, broken):
    """Prints the shortest of the sources that break a rule, and returns whether there's none."""
    if broken:
        print(f"{rule}: false of {len(broken)} cases, such as", min(broken, key=len), sep="\n")
    return not broken
