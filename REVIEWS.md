# Reviews

## 2027-01-07, at f3c12ca
Three bugs, of which one loses data. None gives a confirmed mark a wrong time or place.

### What was tried
All of it was on the built program.
- About 6,900 generated captures against an independent model, each from a file and from a pipe: 1 to 65,535 rows, drops, damage, stamps near 2^64, both directions and each color. Every stamp, camera pixel, gap, seam and PNG checksum agreed.
- 1,500 generated fields with many ties, statuses and `--qualify`, by bib and by lane, against another model. All agreed, taking the tie for the last Q as README.md has it.
- Odd CSV (byte-order marks, line ends, quotes, repeated headings), the edges of the options, a capture sent twice, and the program's output as its input.
- Links, FIFOs, odd file names, a full output, a capture that shrinks or is replaced while it's read, and signals to idle pipes, busy pipes and a save.
- 6 million columns, 65,535 lanes, and 500,000 runners in one tie. None took over 3 s.

### Bugs, worst first
Each starts from `finish demo -o race.cap` and `finish picture race.cap -o race.png`.

**1. A picture overwrites its capture if standard input is open for writing too.** It takes a mistaken `-o` as well, so it's rare.
- Input: `cp race.cap c.cap; finish picture - -o c.cap <> c.cap`. A caller in Python that passes `stdin=open("c.cap", "r+b")` gets the same.
- Right: a refusal that leaves c.cap alone, as with `< c.cap`. NOTES.md says that a picture never overwrites the capture file, whether that's named or redirected to standard input.
- Seen: exit code 0 and no message. c.cap is now the PNG, and the capture is gone.

**2. Without a start list, an unconfirmed mark isn't named if its lane also has a confirmed one.** `--all` writes such rows when two runners finish in one lane.
- Input: `printf 'lane,x,confirmed\n4,600,no\n4,513,yes\n5,597,yes\n' | finish results race.png - --qualify 1`
- Right: the same rows, and lane 4 named on standard error. NOTES.md says of an unconfirmed mark, "Without a start list, its lane is named on standard error". A test in src/results.tests expects the silence, perhaps for spare suggestions, so it may be that line that should change.
- Seen: lane 5 wins and gets the Q, and standard error is empty, though the earliest mark of all was passed over.

**3. Without a start list, two ignored columns of one name refuse the marks.**
- Input: `printf 'lane,x,confirmed,note,note\n4,600,yes,a,b\n' | finish results race.png -`
- Right: the row `1,4,9.94,9.936000000,600`. NOTES.md says that columns with other names are ignored, and the same marks are accepted with `--start-list`.
- Seen: no results, exit code 1, and `two columns have the same name, on line 1`.

### For the owner to decide
These are as README.md or NOTES.md describes, or could fairly be wanted. Each was seen, and could hurt a user.
- **A tie for the last Q gives fewer Qs than the ticket asks for.** The demo with `--qualify 3` gives two, and exits with 0. Only standard error says why, so in the CSV both runners in third look eliminated. This is the open question in NOTES.md.
- **A Q is given while a faster runner is still `PENDING`.** With the winner unconfirmed and `--qualify 1`, the second gets the Q. The warning names the bib, but doesn't say that a Q may move.
- **Someone on the line in the first 31 columns can get a runner cut out, with no warning.** A later runner who looked the same lost 220 of their 300 columns to a seam. The lane's suggestion was nearly a second early.
- **A short change of light is suggested in every lane, with no warning.** A shadow of 0.1 s gave a dead heat in two lanes, 1.5 s before the only runner.
- **A gap can hide a runner or make a suggestion late, and only the picture shows it.** With 0.25 s dropped, one runner was suggested 0.15 s late, and `--all` had no row for another. Two who overlap in a lane get one row, as silently.
- **A jump in the timestamps alone isn't drawn.** A second was missing from the middle of a runner, with no gap.
- **Marks with no `picture` column go with any picture.** On the demo made again with `--direction left`, the first two swapped places and got 12.42.
- **A closed terminal loses a piped race,** and a capture file whose writer has paused between columns is taken as whole, with no warning.
- **The advised `tee` loses its copy to a mistaken `-o`.** `tee -p -i c.cap | finish picture - -o c.cap` exits with 0 and leaves only the PNG. Should a picture refuse to replace any file that's a capture?
- **Ditto marks in a hand-written file swallow a row.** If two neighboring rows end in a note of just `"`, CSV reads the second as part of the first one's note. Without a start list, that confirmed runner vanishes with no warning.
- **Ctrl-C during the save from a capture file leaves a hidden file** as large as the picture, here 591 MB, until the next save to that name.
