#!/usr/bin/env python3
"""Breaks off the demo race with real pipes and signals. It starts in an empty folder."""
import fcntl
import os
import signal
import struct
import subprocess
import termios
import time
from pathlib import Path
from subprocess import PIPE

PROGRAM = os.environ["PROGRAM"]
DEMO = subprocess.check_output([PROGRAM, "demo"])

# If this script was started in the background, its children would ignore Ctrl-C.
signal.signal(signal.SIGINT, signal.default_int_handler)


def picture(source, out):
    return [PROGRAM, "picture", source, "-o", out, "--lanes", "8"]


def wait_until(is_ready):
    deadline = time.monotonic() + 30
    while not is_ready():
        assert time.monotonic() < deadline
        time.sleep(0.001)


def send(pipe, capture):
    """Returns once it has all been read."""
    pipe.write(capture)
    pipe.flush()
    wait_until(lambda: struct.unpack("i", fcntl.ioctl(pipe, termios.FIONREAD, bytes(4))) == (0,))


def check_ctrl_c_keeps_the_race():
    marks = subprocess.check_output(picture("-", "alone.png"), input=DEMO)
    with subprocess.Popen(picture("-", "p.png"), stdin=PIPE, stdout=PIPE, stderr=PIPE) as program:
        send(program.stdin, DEMO)
        program.send_signal(signal.SIGINT)
        assert program.wait(30) == 3, program.returncode
        assert program.stdout.read() == marks
        assert program.stderr.read() == b"finish: -: interrupted\nfinish: the picture stops at 13.000000000\n"
    assert Path("p.png").read_bytes() == Path("alone.png").read_bytes()


check_ctrl_c_keeps_the_race()
