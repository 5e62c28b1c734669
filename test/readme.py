#!/usr/bin/env python3
"""Checks that each of README.md's examples prints the output that's shown for it."""
import os
import re
import subprocess
from pathlib import Path

top = Path(__file__).resolve().parent.parent
page = (top / "README.md").read_text()
examples = re.findall(r"^    tmp/main (.*)\n\n```text\n((?:.*\n)*?)```", page, re.M)
assert len(examples) == page.count("```text") > 0, examples
for arguments, output in examples:
    done = subprocess.run([os.environ["PROGRAM"], *arguments.split()], cwd=top, capture_output=True, text=True)
    assert done.stdout == output, done

assert f"```python\n{(top / 'examples/header.py').read_text()}```" in page
