# Notes

## Open questions about the spec
- **Who gets the last Q when runners tie for it?** "The first N finishers" would settle a dead heat by lane or bib, against rule 5, and a Q for each would break rule 12. So today none of them gets one, and standard error names them for the official to decide. In the demo race, `--qualify 3` gives two Qs, since lanes 3 and 6 tie for third. Should the row order decide after all, or should their cells show the tie?

## Rules that must always hold
1. Every column that I see in the picture has the exact timestamp that the camera gave it, whichever way the race runs and whatever was removed.
2. No runner is cut out: only columns below the activity threshold are ever removed.
3. If the camera dropped columns, I see a gap there. Two columns never touch unless the camera took one right after the other.
4. A runner's time is that of the column that I marked, and rounding never makes it faster.
5. Marks in the same column are a tie, and an earlier column always beats a later one.
6. Only a mark that I confirmed, on a real column, gets a time or a place.
7. A capture that breaks off gives exactly the picture and suggestions of its good columns.
8. A capture that's found to have broken off never exits with 0, and 3 only ever means that a picture was saved but may lack runners.
9. Everyone on the start list is in the results exactly once, and nobody else is.
10. A runner's time or status comes only from their own confirmed mark.
11. `--all` never changes the picture.
12. With `--qualify N`, no more than N runners get a Q, and only finishers do.
13. `--qualify` changes nobody's time, place or status.
14. Runners with a clear lane between them are never taken for one.
15. A picture never replaces a capture.
16. Results without a start list warn of every lane that has an unconfirmed mark.

## Other rules that a user would notice
- A drop is known by the counter alone. A jump in the timestamps is taken as a change of line rate, and isn't drawn as a gap.
- A gap is one pixel wide for each dropped column, up to 64.
- The track is never learned afresh. Someone who is on the line in the first 31 columns is taken for it, so a later runner who looks the same can be shortened.
- The background follows slow changes of light, by one level for every 256 empty columns. After a sudden change, every column counts as active and is kept.
- A capture ends at its first damage, and nothing from there on counts, even for learning the track.
- A file that's longer once it has been read has broken off at its first size.
- A first Ctrl-C or TERM ends a piped capture, and never stops the save. It gives `interrupted` and 3 even if it comes during the save, since it may be what ended the camera. A counter or timestamp that had already ended the capture is named instead.
- A Ctrl-C within 200 ms of the first signal is taken for the same one, as a parent process may pass it on.
- Standard input counts as a pipe if it's a file that's open for writing too, or partly read already.
- A capture that can't be read, or a picture or suggestions that can't be written, exit with 2 even if the capture broke off.
- If a capture file is found to have shrunk, or a column's stamp to have changed, there's no picture.
- If a picture can't be created at `-o`, that's reported before the capture is read. A lack of room only shows at the end.
- A regular file at `-o` that can't be read may be a capture, so it isn't replaced, and the exit code is 2.
- A picture whose stored times don't all run one way is refused as damaged, by `results` and by `times`.
- One bad confirmed mark refuses the whole marks file, since leaving a runner out would change the others' places. A mark is bad if its x isn't a whole number, or if it's outside the picture, in a gap, on a seam, before the gun, for another picture, or its lane's second. With a start list, x may also be a status, and it's each runner who has at most one mark, not each lane.
- An unconfirmed mark isn't checked, except for ditto marks, and doesn't hold up the others, so its x may be a remark such as DNF. Without a start list, its lane is named once on standard error, in the order of the lanes' first rows, confirmed or not. Every row still needs `yes` or `no`, and a lane unless the marks go by bib, though that lane needn't be on the start list.
- Capitals don't matter in a marks file, and columns with other names are ignored, as `bib` is without a start list. Any number of those may share a name, but two of a column that's read refuse the marks.
- Places go by the exact time, and runners who tie are listed by lane, or by bib if there's a start list.
- A lane or a bib is any whole number from 1 that's below 2^63. Like an x, it may be written as +7 or 7.0.
- The N of `--qualify` is below 2^63 too. It may be written as +7, but not as 7.0.
- A tie for the last Q is named on standard error after those who aren't confirmed.
- A name or a team that begins with `=` is printed as it's listed, though a spreadsheet may take it for a formula.
- A start list's row whose cells are all empty is skipped, as a spreadsheet's blank row. A list may have no runners.
- A start list is also refused if it isn't UTF-8, if a row has more or fewer cells than the heading, or if it has two columns for `bib`, `name`, `team` or `lane`.
- Tabs around a start list's cell count as spaces, and both are dropped even inside its quotes.
- A lane is clear at a column if less than 5% of its rows have changed there. A removed column can end a thing in that way, but doesn't count toward its size or its 3 columns, and is never its first or last.
- A lane's suggestion is for the first thing that lasts 3 columns there and covers a quarter of its rows, and `--all` has one for each such thing. It's the column where that reaches about two thirds of its largest size, which is meant to be the torso.
- If that thing lasts over 2 seconds, from its first column to its last, it isn't suggested, and without `--all` nor is anything later in its lane. Columns before the gun or before `--after` don't count toward that. These warnings follow those about a capture that broke off.
- `--all` prints its heading even if nobody is found.
- The ruler has a tick on the last column of each hundredth, so a label is that column's official time. It has no ticks before the gun, or where a hundredth ends in a gap or a seam.
- For suggestions, what's on the two sides of a gap is the same thing only if the columns there are at most half a second apart.
- A runner who arrives during a gap is suggested at a column after it, which is late. It's for the official to judge.
