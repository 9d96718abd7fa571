# Notes

## Rules that must always hold
1. Every column that I see in the picture has the exact timestamp that the camera gave it, whichever way the race runs and whatever was removed.
2. No runner is cut out: only columns below the activity threshold are ever removed.
3. If the camera dropped columns, I see a gap there. Two columns never touch unless the camera took one right after the other.
4. A capture that breaks off gives exactly the picture and suggestions of its good columns. Once it's found to have broken off, the exit code is never 0, and 3 only ever means that a picture was saved but may lack runners.
5. A picture never replaces a capture.
6. Runners with a clear lane between them are never taken for one.
7. `--all` never changes the picture.
8. A runner's time, place or status comes only from their own confirmed mark. The time is that of the real column that I marked, and rounding never makes it faster.
9. Marks in the same column are a tie, and an earlier column always beats a later one.
10. Results without a start list warn of every lane that has an unconfirmed mark.
11. Everyone on the start list is in the results exactly once, and nobody else is.
12. With `--qualify N`, no more than N runners get a Q, only finishers do, and nobody's time, place or status changes.

## Other rules that a user would notice

### Reading a capture
- A drop is known by the counter alone. A jump in the timestamps is taken as a change of line rate, and isn't drawn as a gap.
- The empty track is never learned afresh. It follows slow changes of light, by one level for every 256 empty columns. After a sudden change, every column counts as active and is kept.
- A first Ctrl-C or TERM on a pipe gives `interrupted` and 3 even if it comes during the save, since it may be what ended the camera. A counter or timestamp that had already ended the capture is named instead. A Ctrl-C within 200 ms of that signal is taken for the same one, as a parent process may pass it on.
- Standard input counts as a pipe if it's a file that's open for writing too, or partly read already.
- If a capture file is found to have shrunk, or a column's stamp to have changed, there's no picture.
- A capture that can't be read, or a picture or suggestions that can't be written, exit with 2 even if the capture broke off.

### The picture
- A bad `-o` is reported before the capture is read, but a lack of room only shows at the end.
- A regular file at `-o` that can't be read may be a capture, so it isn't replaced, and the exit code is 2.
- The ruler has a tick on the last column of each hundredth, so a label is that column's official time. It has no ticks before the gun, or where a hundredth ends in a gap or a seam.
- A picture whose stored times don't all run one way is refused as damaged, by `results` and by `times`.

### Suggestions
- A lane is clear at a column if less than 5% of its rows have changed there. What's between two clear columns is a *thing*. A gap ends a thing too, if the columns on its two sides are more than half a second apart.
- A thing is taken for a runner if it lasts 3 columns and covers a quarter of the lane's rows. Its suggestion is the column where it reaches about two thirds of its largest size, which is meant to be the torso.
- A removed column can end a thing, but doesn't count toward its size or its 3 columns, and is never its first or last.
- The limit of 2 seconds is measured from a thing's first column to its last, leaving out columns before the gun or before `--after`. Warnings of it follow those about a capture that broke off.
- `--all` prints its heading even if nobody is found.

### Marks and start lists
- Every mark needs `yes` or `no`, and a lane unless the marks go by bib. An unconfirmed mark's lane needn't be on the start list.
- Capitals don't matter in a marks file, and columns with other names are ignored, as `bib` is without a start list.
- In marks and in a start list, any number of ignored columns may share a name. The file is refused if it has two of a column that's read, if a row has more or fewer cells than the heading, or if it isn't UTF-8.
- A row whose cells are all empty is skipped, as a spreadsheet's blank row. A start list may have no runners.
- Tabs around a cell count as spaces, and both are dropped even inside its quotes.
- Marks are read more strictly without a start list: they're refused for spaces around a quoted cell, a row of only spaces and commas, or an empty row that comes before the heading or has the wrong number of cells.
- A lane, a bib or the N of `--qualify` is below 2^63, and may be written as +7. A lane, a bib or an x may also be written as 7.0, but N may not.

### Results
- Places go by the exact time, and runners who tie are listed by lane, or by bib if there's a start list.
- Without a start list, each lane with an unconfirmed mark is named once, in the order of the lanes' first rows, confirmed or not. A tie for the last Q is named after those who aren't confirmed.
- A name or a team that begins with `=` is printed as it's listed, though a spreadsheet may take it for a formula.
