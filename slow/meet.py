#!/usr/bin/env python3
"""Times builds on the captures of a busy meet, and checks that all that they write is the same.

usage: slow/meet.py FOLDER PROGRAM...

The two captures take 11 GB. They're made in FOLDER, unless they're there already.
"""
import hashlib
import os
import random
import statistics
import struct
import subprocess
import sys
import time

GUN = 1_800_000_000_000_000_000
RATE = 10_000
HEIGHT = 2048
LANES = 8
LANE_ROWS = HEIGHT // LANES
CROSSING = 1500  # the columns that a runner takes to cross
ROUNDS = 3


def noisy(rng, rgb, rows):
    pixels = bytearray(3 * rows)
    for color, level in enumerate(rgb):
        levels = bytes(round(rng.gauss(level, 3)) for _ in range(256))
        pixels[color::3] = rng.randbytes(rows).translate(levels)
    return bytes(pixels)


def some_rows(rng, pixels, rows):
    at = 3 * rng.randrange(len(pixels) // 3 - rows)
    return pixels[at : at + 3 * rows]


def write_capture(path, seconds, arrivals):
    """`arrivals` has each runner's first column and lane."""
    rng = random.Random(1)
    track = noisy(rng, (225, 222, 214), 1 << 20)
    shapes = {}
    for first, lane in arrivals:
        vest = noisy(rng, [rng.randrange(20, 170) for _ in range(3)], 1 << 16)
        for step in range(CROSSING):
            rows = int(LANE_ROWS * (0.15 + 0.7 * min(step, CROSSING - step, 400) / 400))
            shapes.setdefault(first + step, []).append((lane * LANE_ROWS + (LANE_ROWS - rows) // 2, rows, vest))

    with open(path, "wb", buffering=1 << 22) as out:
        out.write(b"FINISH01" + struct.pack("<QH", GUN, HEIGHT))
        for counter in range(seconds * RATE):
            if counter > 100 and counter % 47_001 < 3:
                continue  # The camera drops these.
            column = bytearray(some_rows(rng, track, HEIGHT))
            for top, rows, vest in shapes.get(counter, []):
                column[3 * top : 3 * (top + rows)] = some_rows(rng, vest, rows)
            out.write(struct.pack("<QQ", counter, GUN + counter * 100_000 + rng.randrange(900)) + column)
        os.fsync(out.fileno())


def sprint():
    rng = random.Random(2)
    return [(500_000 + rng.randrange(6000), lane) for lane in range(LANES)]


def distance_race():
    rng, arrivals, at = random.Random(3), [], 50_000
    while len(arrivals) < 120:
        for place, lane in enumerate(rng.sample(range(LANES), rng.choice([1, 1, 1, 1, 2, 3]))):
            arrivals.append((at + place * rng.randrange(900, 1500), lane))
        at += rng.randrange(8000, 18_000)
    return arrivals[:120]


def run(command, stdin=None):
    """Returns the command's output, its seconds and its peak memory in MB."""
    start = time.monotonic()
    done = subprocess.run(["/usr/bin/time", "-f", "%M", *command], stdin=stdin, capture_output=True, check=True)
    return done.stdout, time.monotonic() - start, int(done.stderr) / 1000


def race(program, capture, is_piped, direction):
    """Takes a capture to its results. Returns a digest of all the output, the seconds and the MB."""
    command = [program, "picture", "-" if is_piped else capture, "-o", "meet.png"]
    command += ["--lanes", str(LANES), "--direction", direction]
    if is_piped:
        with subprocess.Popen(["cat", capture], stdout=subprocess.PIPE) as camera:
            marks, seconds, memory = run(command, camera.stdout)
    else:
        marks, seconds, memory = run(command)
    with open("confirmed.csv", "wb") as confirmed:
        confirmed.write(marks.replace(b",no,", b",yes,"))
    results, more_seconds, more_memory = run([program, "results", "meet.png", "confirmed.csv"])
    assert len(results.splitlines()) == 1 + LANES

    with open("meet.png", "rb") as picture:
        digest = hashlib.file_digest(picture, "sha1").hexdigest()
    os.remove("meet.png")
    os.sync()
    return (digest, marks, results), seconds + more_seconds, max(memory, more_memory)


def main(folder, *programs):
    programs = [os.path.abspath(program) for program in programs]
    os.chdir(folder)
    for capture, seconds, arrivals in [("sprint.cap", 60, sprint()), ("distance.cap", 120, distance_race())]:
        if not os.path.exists(capture):
            write_capture(capture, seconds, arrivals)
        outputs = {"left": set(), "right": set()}
        for is_piped in [False, True]:
            runs = {program: [] for program in programs}
            for direction in ["left", "right"] * ROUNDS:
                for program in programs:
                    output, *cost = race(program, capture, is_piped, direction)
                    outputs[direction].add(output)
                    runs[program].append(cost)
            medians = [[statistics.median(costs) for costs in zip(*runs[program])] for program in programs]
            costs = "".join(f"{seconds:8.2f} s{memory:6.0f} MB" for seconds, memory in medians)
            print(f"{capture:12} {'pipe' if is_piped else 'file'}{costs}", flush=True)
        assert all(len(different) == 1 for different in outputs.values()), "the outputs differ"


main(*sys.argv[1:])
