#!/usr/bin/env python3
"""Takes a huge field from capture to results, which would take minutes if a step were quadratic."""
import os
import random
import struct
import subprocess
import sys
import time

PROGRAM = os.environ["PROGRAM"]
RUNNERS = int(sys.argv[1]) if len(sys.argv) > 1 else 300_000
EMPTY, COVERED = b"zzz", b"AAA"


def run(*arguments):
    start = time.monotonic()
    done = subprocess.run([PROGRAM, *arguments], capture_output=True, text=True, check=True)
    print(f"{' '.join(arguments)} took {time.monotonic() - start:.1f} s")
    return [line.split(",") for line in done.stdout.splitlines()[1:]], done.stderr.splitlines()


def write_csv(name, heading, rows):
    random.Random(name).shuffle(rows)
    with open(name, "w") as file:
        file.write("\n".join([heading, *rows]))


def seconds(n):
    return f"{n}.000000000"


# The camera takes a column a second. A runner lasts three, and a cloud before every tenth lasts four.
columns, arrivals, clouds = [EMPTY] * 31, [], []
for n in range(RUNNERS):
    if n % 10 == 0:
        clouds.append(len(columns))
        columns += [COVERED] * 4 + [EMPTY]
    arrivals.append(len(columns))
    columns += [COVERED] * 3 + [EMPTY]
with open("field.cap", "wb") as capture:
    capture.write(b"FINISH01" + struct.pack("<QH", 0, 1))
    capture.writelines(struct.pack("<QQ", n, n * 10**9) + rgb for n, rgb in enumerate(columns))

suggested, warnings = run("picture", "field.cap", "-o", "field.png", "--lanes", "1", "--all")
xs = [str(len(columns) - 1 - n) for n in arrivals]
assert [row[:4] for row in suggested] == [["", "1", x, "no"] for x in xs]
assert warnings == [f"finish: lane 1 isn't clear from {seconds(n)} to {seconds(n + 3)}" for n in clouds]

# Runners finish in order of bib, and each has a lane of their own. Some more have no mark.
pending = range(RUNNERS + 1, RUNNERS + RUNNERS // 10)
write_csv("list.csv", "bib,name,lane", [f"{bib},Runner {bib},{bib}" for bib in range(1, pending.stop)])
expected = [[str(bib), str(bib), f"Runner {bib}", seconds(n), x, ""] for bib, (n, x) in enumerate(zip(arrivals, xs), 1)]
expected += [["", str(bib), f"Runner {bib}", "", "", "PENDING"] for bib in pending]
for owner in ["bib", "lane"]:
    write_csv(f"by_{owner}.csv", f"{owner},x,confirmed", [f"{bib},{x},yes" for bib, x in enumerate(xs, 1)])
    results, warnings = run("results", "field.png", f"by_{owner}.csv", "--start-list", "list.csv")
    assert [row[:3] + row[5:] for row in results] == expected
    assert warnings == [f"finish: bib {bib} isn't confirmed, so it has no time or place" for bib in pending]

# Half of the field goes through, with the start list or without.
room = RUNNERS // 2
for listed, row_count in [([], RUNNERS), (["--start-list", "list.csv"], len(expected))]:
    results, _ = run("results", "field.png", "by_lane.csv", "--qualify", str(room), *listed)
    assert [row[-1] for row in results] == ["Q"] * room + [""] * (row_count - room)

# Everyone but the winner ties for the rest of the room.
tied = range(2, RUNNERS + 1)
write_csv("tied.csv", "lane,x,confirmed", [f"1,{xs[0]},yes"] + [f"{lane},{xs[1]},yes" for lane in tied])
results, warnings = run("results", "field.png", "tied.csv", "--qualify", str(room))
assert [row[-1] for row in results] == ["Q"] + [""] * len(tied)
assert warnings == [f"finish: lanes {', '.join(map(str, tied))} tie for the last {room - 1} Qs, so none of them has one"]
