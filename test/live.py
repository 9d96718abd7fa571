#!/usr/bin/env python3
"""Breaks off the demo race with real pipes and signals. It starts in an empty folder."""
import fcntl
import os
import re
import signal
import struct
import subprocess
import termios
import time
from pathlib import Path
from subprocess import PIPE

PROGRAM = os.environ["PROGRAM"]
DEMO = subprocess.check_output([PROGRAM, "demo"])
HEADER_SIZE = 18
RECORD_SIZE = 16 + 3 * 512

# If this script was started in the background, its children would ignore Ctrl-C.
signal.signal(signal.SIGINT, signal.default_int_handler)


def picture(source, out):
    return [PROGRAM, "picture", source, "-o", out, "--lanes", "8"]


def wait_until(is_ready):
    deadline = time.monotonic() + 30
    while not is_ready():
        assert time.monotonic() < deadline
        time.sleep(0.001)


def send(pipe, capture):
    """Returns once it has all been read."""
    pipe.write(capture)
    pipe.flush()
    wait_until(lambda: struct.unpack("i", fcntl.ioctl(pipe, termios.FIONREAD, bytes(4))) == (0,))


def check_interrupted(program, source, capture):
    """Returns how many columns were kept, which give what they'd give alone."""
    assert program.wait(30) == 3, program.returncode
    times = subprocess.check_output([PROGRAM, "times", "p.png"], text=True)
    _, _, counter, timestamp, seconds, _ = times.splitlines()[1].split(",")
    said = program.stderr.read().decode()
    assert said == f"finish: {source}: interrupted\nfinish: the picture stops at {seconds}\n", said

    size = capture.index(struct.pack("<QQ", int(counter), int(timestamp))) + RECORD_SIZE
    assert program.stdout.read() == subprocess.check_output(picture("-", "alone.png"), input=capture[:size])
    assert Path("p.png").read_bytes() == Path("alone.png").read_bytes()
    os.remove("p.png")
    return size // RECORD_SIZE


def check_silent_camera(source, sent, count):
    capture = DEMO[: HEADER_SIZE + count * RECORD_SIZE + 5]
    with subprocess.Popen(picture(source, "p.png"), stdin=PIPE, stdout=PIPE, stderr=PIPE) as program:
        with program.stdin if source == "-" else open(source, "wb") as pipe:
            send(pipe, capture)
            program.send_signal(sent)
            assert check_interrupted(program, source, capture) == count


def check_busy_camera(sent, count):
    """The signal comes in mid-race, and goes to the camera too, as it does in a terminal."""
    size = HEADER_SIZE + count * RECORD_SIZE
    with subprocess.Popen(["cat"], stdin=PIPE, stdout=PIPE, process_group=0) as camera:
        command = picture("-", "p.png")
        with subprocess.Popen(command, stdin=camera.stdout, stdout=PIPE, stderr=PIPE, process_group=camera.pid) as program:
            camera.stdin.write(DEMO[:size])
            camera.stdin.flush()
            os.killpg(camera.pid, sent)
            assert check_interrupted(program, "-", DEMO) <= count


def check_advised_copy(capture, presses_ctrl_c):
    """The `tee` that README.md advises keeps all that the camera sends, however `finish` ends."""
    readme = (Path(__file__).parent.parent / "README.md").read_text()
    advised = re.search(r"^camera \| (tee .*race\.cap) \| ", readme, re.MULTILINE)[1]
    with subprocess.Popen(advised.split(), stdin=PIPE, stdout=PIPE, process_group=0) as tee:
        with subprocess.Popen(picture("-", "p.png"), stdin=tee.stdout, stdout=PIPE, stderr=PIPE, process_group=tee.pid) as program:
            tee.stdout.close()
            send(tee.stdin, capture[:3_000_000])
            if presses_ctrl_c:
                os.killpg(tee.pid, signal.SIGINT)
            assert program.wait(30) == 3
            send(tee.stdin, capture[3_000_000:])
    assert Path("race.cap").read_bytes() == capture


repeat_at = HEADER_SIZE + 200 * RECORD_SIZE
check_advised_copy(DEMO[:repeat_at] + DEMO[repeat_at - RECORD_SIZE :], presses_ctrl_c=False)
check_advised_copy(DEMO, presses_ctrl_c=True)

os.mkfifo("camera")
for sent in [signal.SIGINT, signal.SIGTERM]:
    for source in ["-", "camera"]:
        for count in [7, 3989]:
            check_silent_camera(source, sent, count)
    for count in range(900, 1500, 60):
        check_busy_camera(sent, count)
