#!/usr/bin/env python3
"""Aims -o at a capture in each way that takes real files. It starts in an empty folder."""
import itertools
import os
import select
import subprocess
import time
from pathlib import Path
from subprocess import PIPE

PROGRAM = os.environ["PROGRAM"]
DEMO = subprocess.check_output([PROGRAM, "demo"])
REFUSED = (1, b"", b"finish: the picture would overwrite the capture\n")

held = Path("held")
held.touch()
os.symlink("held", "soft")
os.link("held", "hard")


def start(source, out, stdin):
    command = [PROGRAM, "picture", source, "-o", out, "--lanes", "8"]
    return subprocess.Popen(command, stdin=stdin, stdout=PIPE, stderr=PIPE)


def outcome(program):
    stdout, stderr = program.communicate(timeout=30)
    return program.returncode, stdout, stderr


for out, capture in itertools.product(["held", "soft", "hard"], [DEMO, DEMO[:-1]]):
    # If something before the capture has been read, the file doesn't begin as a capture does.
    for mode, read_already in itertools.product(["rb", "r+b", "a+b"], [b"", b"heat 1\n", DEMO]):
        held.write_bytes(read_already + capture)
        with open(held, mode, buffering=0) as stdin:
            stdin.seek(len(read_already))
            assert outcome(start("-", out, stdin)) == REFUSED, (out, mode, len(read_already))
        assert held.read_bytes() == read_already + capture

    # The copy only begins with FINISH01 once the program has begun to read. The hard link comes last,
    # since a development build remarks on one when it opens a draft or a scratch file.
    held.write_bytes(b"")
    os.remove("hard")
    with subprocess.Popen(["tee", "-p", "-i", "held"], stdin=PIPE, stdout=PIPE) as tee:
        program = start("-", out, tee.stdout)
        tee.stdin.write(capture[:7])
        tee.stdin.flush()
        while held.stat().st_size < 7 or select.select([tee.stdout], [], [], 0)[0]:
            assert program.poll() is None
            time.sleep(0.001)
        tee.stdout.close()
        tee.stdin.write(capture[7:])
        os.link("held", "hard")
    assert outcome(program) == REFUSED, out
    assert held.read_bytes() == capture

# Standard input is only spared if the capture comes from there.
Path("race.cap").write_bytes(DEMO)
held.write_bytes(b"the old picture")
with open(held, "r+b") as stdin:
    assert outcome(start("race.cap", "held", stdin))[0] == 0
with open("race.cap", "r+b") as stdin:
    assert outcome(start("-", "hard", stdin))[0] == 0
assert held.read_bytes() == Path("hard").read_bytes()
assert sorted(os.listdir()) == ["hard", "held", "race.cap", "soft"]
