#!/usr/bin/env python3
"""Runs full-size captures through the built program, from a pipe and a file.

It checks the pictures with Python's zlib.
"""
import csv
import filecmp
import os
import random
import struct
import subprocess
import time
import zlib

PROGRAM = os.environ["PROGRAM"]
GUN = 1_800_000_000_000_000_000


def timestamp(counter):
    return GUN + counter * 100_000 + counter * counter % 977  # 10,000 columns a second, with jitter


def read_png(name):
    """Returns the width, and the rows with their filter bytes, as one block."""
    with open(name, "rb") as file:
        data = memoryview(file.read())
    assert data[:8] == b"\x89PNG\r\n\x1a\n"
    at, stream = 8, []
    while at < len(data):
        size, kind = struct.unpack_from(">I4s", data, at)
        assert zlib.crc32(data[at + 4 : at + 8 + size]) == struct.unpack_from(">I", data, at + 8 + size)[0]
        if kind == b"IDAT":
            stream.append(data[at + 8 : at + 8 + size])
        at += size + 12
    width, height = struct.unpack_from(">II", data, 16)
    rows = zlib.decompress(b"".join(stream))
    assert len(rows) == height * (1 + 3 * width)
    return width, rows


def check(height, count, is_active, direction):
    noise = random.Random(height)
    empty = [bytes(noise.choices(range(200, 210), k=3 * height)) for _ in range(7)]
    busy = [bytes(noise.choices(range(150), k=3 * height)) for _ in range(11)]
    dropped = range(count // 2, count // 2 + 5)

    def pixels(counter):
        return busy[counter % 11] if is_active(counter) else empty[counter % 7]

    def send(out):
        out.write(b"FINISH01" + struct.pack("<QH", GUN, height))
        for counter in range(count):
            if counter not in dropped:
                out.write(struct.pack("<QQ", counter, timestamp(counter)) + pixels(counter))

    start = time.monotonic()
    command = [PROGRAM, "picture", "--direction", direction]
    with subprocess.Popen([*command, "-", "-o", "p.png"], stdin=subprocess.PIPE, bufsize=1 << 20) as program:
        send(program.stdin)
    assert program.returncode == 0
    print(f"{count} columns of {height} pixels took {time.monotonic() - start:.1f} s")

    with open("in.cap", "wb", buffering=1 << 20) as file:
        send(file)
    for cores in ["1", "7"]:
        subprocess.run([*command, "in.cap", "-o", "q.png"], env={**os.environ, "STET_CORES": cores}, check=True)
        assert filecmp.cmp("p.png", "q.png", shallow=False)

    # Nothing counts from a repeated column on.
    with open("in.cap", "ab") as file:
        for counter in range(count - 1, count + count // 10):
            file.write(struct.pack("<QQ", counter, timestamp(counter)) + busy[0])
    broken = subprocess.run([*command, "in.cap", "-o", "broken.png"], capture_output=True)
    assert broken.returncode == 3 and filecmp.cmp("p.png", "broken.png", shallow=False)
    os.remove("in.cap")

    width, rows = read_png("p.png")
    slots = list(csv.DictReader(subprocess.check_output([PROGRAM, "times", "p.png"], text=True).splitlines()))
    assert len(slots) == width
    assert [slot["missing"] for slot in slots if slot["kind"] == "gap"] == ["5"] * 5
    shown = {int(slot["counter"]): slot for slot in slots if slot["kind"] == "column"}
    assert list(shown) == sorted(shown, reverse=direction == "right")
    assert all(counter in shown for counter in range(count) if is_active(counter) and counter not in dropped)
    assert len(shown) + 5 + sum(int(slot["missing"]) for slot in slots if slot["kind"] == "seam") == count
    for counter, slot in shown.items():
        assert int(slot["timestamp"]) == timestamp(counter)
        for color in range(3):
            column = rows[1 + 3 * int(slot["x"]) + color :: 1 + 3 * width]
            assert column[:height] == pixels(counter)[color::3]

    # The ruler's first row has a tick on the last column of each hundredth, and its last is blank.
    def hundredths(counter):
        return -((GUN - timestamp(counter)) // 10_000_000)

    def ruler_row(y):
        return rows[(height + y) * (1 + 3 * width) + 1 :][: 3 * width : 3]

    ticks = {int(slot["x"]) for n, slot in shown.items() if n + 1 in shown and hundredths(n) < hundredths(n + 1)}
    assert ruler_row(0) == bytes(235 if x in ticks else 32 for x in range(width))
    assert ruler_row(21) == bytes([32] * width)
    return width


# Half a minute from a fast camera, which is 1.8 GB, with 8 runners.
assert check(2048, 300_000, lambda n: n > 100_000 and n % 25_000 < 500, "right") < 5000
# The tallest column, and a picture whose rows each take several blocks.
check(65_535, 150, lambda n: n > 60, "left")
check(33, 100_000, lambda n: n > 60, "right")
