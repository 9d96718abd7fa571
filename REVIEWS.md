# Reviews

## 2027-01-07, at f3c12ca
Three bugs, of which one loses data. None gives a confirmed mark a wrong time or place.

### What was tried
All of it was on the built program.
- About 6,900 generated captures against an independent model, each from a file and from a pipe: 1 to 65,535 rows, drops, damage, stamps near 2^64, both directions and each color. Every stamp, camera pixel, gap, seam and PNG checksum agreed.
- 1,500 generated fields with many ties, statuses and `--qualify`, by bib and by lane, against another model. All agreed, taking the tie for the last Q as README.md has it.
- Odd CSV (byte-order marks, line ends, quotes, repeated headings), the edges of the options, a capture sent twice, and the program's output as its input.
- Links, FIFOs, odd file names, a full output, a capture that shrinks or is replaced while it's read, and signals to idle pipes, busy pipes and a save.
- 6 million columns, 65,535 lanes, and 500,000 runners in one tie. None took over 3 s.

### Bugs, worst first
Each starts from `finish demo -o race.cap` and `finish picture race.cap -o race.png`.

**1. A picture overwrites its capture if standard input is open for writing too.** It takes a mistaken `-o` as well, so it's rare.
- Input: `cp race.cap c.cap; finish picture - -o c.cap <> c.cap`. A caller in Python that passes `stdin=open("c.cap", "r+b")` gets the same.
- Right: a refusal that leaves c.cap alone, as with `< c.cap`. NOTES.md says that a picture never overwrites the capture file, whether that's named or redirected to standard input.
- Seen: exit code 0 and no message. c.cap is now the PNG, and the capture is gone.

**2. Without a start list, an unconfirmed mark isn't named if its lane also has a confirmed one.** `--all` writes such rows when two runners finish in one lane.
- Input: `printf 'lane,x,confirmed\n4,600,no\n4,513,yes\n5,597,yes\n' | finish results race.png - --qualify 1`
- Right: the same rows, and lane 4 named on standard error. NOTES.md says of an unconfirmed mark, "Without a start list, its lane is named on standard error". A test in src/results.tests expects the silence, perhaps for spare suggestions, so it may be that line that should change.
- Seen: lane 5 wins and gets the Q, and standard error is empty, though the earliest mark of all was passed over.

**3. Without a start list, two ignored columns of one name refuse the marks.**
- Input: `printf 'lane,x,confirmed,note,note\n4,600,yes,a,b\n' | finish results race.png -`
- Right: the row `1,4,9.94,9.936000000,600`. NOTES.md says that columns with other names are ignored, and the same marks are accepted with `--start-list`.
- Seen: no results, exit code 1, and `two columns have the same name, on line 1`.

### For the owner to decide
These are as README.md or NOTES.md describes, or could fairly be wanted. Each was seen, and could hurt a user.
- **A tie for the last Q gives fewer Qs than the ticket asks for.** The demo with `--qualify 3` gives two, and exits with 0. Only standard error says why, so in the CSV both runners in third look eliminated. This is the open question in NOTES.md.
- **A Q is given while a faster runner is still `PENDING`.** With the winner unconfirmed and `--qualify 1`, the second gets the Q. The warning names the bib, but doesn't say that a Q may move.
- **Someone on the line in the first 31 columns can get a runner cut out, with no warning.** A later runner who looked the same lost 220 of their 300 columns to a seam. The lane's suggestion was nearly a second early.
- **A short change of light is suggested in every lane, with no warning.** A shadow of 0.1 s gave a dead heat in two lanes, 1.5 s before the only runner.
- **A gap can hide a runner or make a suggestion late, and only the picture shows it.** With 0.25 s dropped, one runner was suggested 0.15 s late, and `--all` had no row for another. Two who overlap in a lane get one row, as silently.
- **A jump in the timestamps alone isn't drawn.** A second was missing from the middle of a runner, with no gap.
- **Marks with no `picture` column go with any picture.** On the demo made again with `--direction left`, the first two swapped places and got 12.42.
- **A closed terminal loses a piped race,** and a capture file whose writer has paused between columns is taken as whole, with no warning.
- **The advised `tee` loses its copy to a mistaken `-o`.** `tee -p -i c.cap | finish picture - -o c.cap` exits with 0 and leaves only the PNG. Should a picture refuse to replace any file that's a capture?
- **Ditto marks in a hand-written file swallow a row.** If two neighboring rows end in a note of just `"`, CSV reads the second as part of the first one's note. Without a start list, that confirmed runner vanishes with no warning.
- **Ctrl-C during the save from a capture file leaves a hidden file** as large as the picture, here 591 MB, until the next save to that name.

## 2027-01-08, at d2997c4
One new bug: with the default options, runners who follow one another in a lane can be taken for one. It affects only the suggestions and their warnings. The three bugs above are still open.

### What was tried
All of it was on the built program, and where the last review didn't look.
- The suggestions and their warnings for 4,000 generated captures, against an independent model that sees every column. With `--threshold 0`, all agreed. With the default threshold, 53 of about 2,000 didn't.
- Every tick and label of those pictures' rulers, read back from the pixels, at 8 to 10,000 columns a second and past an hour. All agreed.
- The demo's runner, drawn for the camera under "Speed" in README.md.
- Bytes lost in the middle of a capture, two heats in one, every other column dropped, huge margins, and the ways of writing `--after`.
- Sockets, non-blocking pipes, closed standard streams, ignored signals, a stop and continue, one core, low limits on files, 40 saves to one name at once, and an output folder that's replaced or renamed during a race.
- About 30 odd marks files, each with a start list and without, and 13 odd start lists.

### The bug
**4. Runners in one lane are taken for one thing, though the track is empty for seconds between them.** This is the race that `--all` is for, on the camera that README.md describes: 2,048 pixels at 10,000 columns a second.

Input: mk.py puts runners in lane 1, each on the line for 0.05 s. `10:200` is one who arrives at 10 s, and whose body covers 200 of the lane's 256 rows.

```python
import struct, sys
out, covered = sys.stdout.buffer, {}
for start, body in (arg.split(":") for arg in sys.argv[1:]):
    shape = [16] * 50 + [int(body)] * 400 + [16] * 50  # a hand, the body, a foot
    covered.update(enumerate(shape, int(start) * 10_000))
out.write(b"FINISH01" + struct.pack("<QH", 0, 2048))
for n in range(90_000, 140_000):
    pixels = (b"\x20" * 3 * covered.get(n, 0)).ljust(3 * 2048, b"\xe0")
    out.write(struct.pack("<QQ", n, n * 100_000) + pixels)
```

Run `python3 mk.py RUNNERS > c.cap; finish picture c.cap -o c.png --lanes 8`, and look up each x with `finish times c.png`. Every run exits with 0.

| RUNNERS | Added option | Right | Seen |
|-|-|-|-|
| `10:200 11:200` | `--all` | 10.005 and 11.005 | Only 10.005, with no warning |
| `10:120 11:200` | | 10.005 | 11.005, the second runner, with no warning |
| `10:200 13:200` | `--all` | 10.005 and 13.005 | No rows, and `lane 1 isn't clear from 10.001000000 to 13.048900000` |
| `10:200 13:200` | | 10.005 | No x, and `lane 1 isn't clear from 10.001000000` |

- Why: README.md says that `--all` suggests every runner in each lane, unless they overlap or last over 2 seconds, and these do neither. NOTES.md says that a lane's suggestion is for the first thing there. Adding `--threshold 0` or `--margin 51` gives the right answer in all four.
- It doesn't take a contrived shape. The demo's own runner, drawn for that camera, does the same. Ten of them in lane 1, half a second apart, got no suggestion at all.

### For the owner to decide
Each was seen, and could hurt a user.
- **Bytes lost in the middle of a capture give a made-up column, and a wrong time for where the picture stops.** In the demo, `{ head -c 1707718 race.cap; tail -c +1708771 race.cap; }` cuts a column short at 10.112 and goes on. Pixels are then read as a stamp that rises. The exit code is 3, but the message is `the picture stops at 16784031098.490886637`, so it doesn't show that four runners came after the damage. With a second heat appended, its header became a column, and a mark on that got 5:00.00. The format can't tell these from a long drop for certain. Should a leap of years count as damage?
- **The default threshold cuts off hands and feet.** With 8 lanes it's 8% of a lane, and at 10,000 columns a second the margin is only 4 ms. The demo's runner, drawn for that camera and alone on the line, lost the leading hand and the trailing foot to seams. The torso was whole.
- **A runner in a narrow lane can be cut out whole, with no warning.** With 2,048 rows and `--edges 0,60,2048`, one who covered 20 of lane 1's 60 rows was removed, and not suggested. That's below the threshold, as rule 2 allows, but above the quarter of a lane that NOTES.md says is suggested.
- **An `--after` that falls inside a runner suggests them late, with no warning.** On the demo, `--after 9.94s` suggests a dead heat at 9.940 for the first two, who arrived at 9.936 and 9.939.
- **A mistyped `--edges` exits with 1,** as `--edges abc` and `--edges "512, 256, 0"` do, though README.md gives 2 for a bad command line. A test expects the 1.
- **Two of the last review's findings reach further.** Bug 1 also loses the capture if standard input is a file that's partly read already. Ditto marks in a start list's `team` column swallow the next runner, who is then missing from the results with no warning, unless they have a confirmed mark.
