#!/usr/bin/env python3
"""Runs README.md's examples in order, and checks what it shows of their output.

It starts in an empty folder.
"""
import os
import re
import subprocess
from pathlib import Path

readme = (Path(__file__).parent.parent / "README.md").read_text(encoding="utf-8")
examples = re.findall(r"^```sh\n(.*?)^```\n(?:```text\n(.*?)^```\n)?", readme, re.MULTILINE | re.DOTALL)
assert len(examples) == readme.count("```sh") > 0
os.symlink(os.environ["PROGRAM"], "finish")

for commands, shown in examples:
    # The program is built already, and live.py tries the example that needs a camera.
    if commands.startswith(("stet build ", "camera | ")):
        continue
    done = subprocess.run(["sh", "-ec", commands], stdout=subprocess.PIPE, stderr=subprocess.STDOUT, encoding="utf-8")
    assert (done.returncode, done.stdout) == (0, shown), (commands, done.returncode, done.stdout)
