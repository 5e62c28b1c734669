#!/usr/bin/env python3
"""Checks that every kind of output says so when it's lost, in every way that it can be."""
import os
import resource
import signal
import subprocess

BAD = "if rtl: dx = 1\nelse: dx = 1\n"
FILES = {"clean.py": "", "note.py": "if rtl: f()\n", "bad.py": BAD, "long.py": BAD * 2000, "broken.py": "if"}
for name, code in FILES.items():
    with open(name, "w") as file:
        file.write(code)


def full_disk():
    return {"stdout": open("/dev/full", "w")}


def closed_pipe():
    reader, writer = os.pipe()
    os.close(reader)
    return {"stdout": writer}


def room_for_part():
    size = 1 << 32  # The limit covers the sandbox's shared memory too, so the file begins with a hole.

    def limit():
        signal.signal(signal.SIGXFSZ, signal.SIG_IGN)
        resource.setrlimit(resource.RLIMIT_FSIZE, (size, size))

    out = open("out", "w")
    out.seek(size - 20)
    return {"stdout": out, "preexec_fn": limit}


for loss in (full_disk, closed_pipe, room_for_part):
    for argument in [*FILES, ".", "--print-table", "--help"]:
        done = subprocess.run([os.environ["PROGRAM"], argument], stderr=subprocess.PIPE, text=True, **loss())
        assert done.returncode == 2 and done.stderr.count("output was lost") == 1, (loss.__name__, done)
