# finish

`finish` makes a finish picture from a race camera's columns, and turns an official's marks on that picture into times and places. It's a command for those who provide a race's live results.

A finish camera sees only the line, and takes one column of pixels at each instant. Its recording is called a *capture*. `finish` lays the columns side by side, so that the picture's horizontal axis is time. It shortens the empty stretches, and suggests where each runner arrives. Only the marks that an official then confirms become results.

Read [Limits](#limits) before you time a real race.

## Try it
Build the program, and go to its folder. The examples on this page run there, one after another.

```sh
stet build -o tmp/finish
cd tmp
```

**1. Get a capture.** This one is of a made-up 100 m final.

```sh
./finish demo -o race.cap
```

**2. Make the picture,** with a suggested mark for each of the 8 lanes.

```sh
./finish picture race.cap -o race.png --lanes 8 > marks.csv
head -n 3 marks.csv
```
```text
lane,x,confirmed,picture
1,222,no,pc71c7c20
2,386,no,pc71c7c20
```

Open race.png. The winner is on the right, and a ruler gives the time. A magenta stripe is a *gap*, where the camera dropped columns. A thin blue line is a *seam*, where an empty stretch was shortened.

**3. Confirm the marks.** Each row gives a lane, an x in the picture, counting from 0 at the left, whether it's confirmed, and the picture's id. The official moves each x to the front of the torso, and changes `no` to `yes`. This accepts them all as they are:

```sh
sed 's/,no,/,yes,/' marks.csv > confirmed.csv
```

**4. Print the results.** `time` is rounded up to the hundredth, and `seconds` is exact.

```sh
./finish results race.png confirmed.csv
```
```text
place,lane,time,seconds,x
1,4,9.94,9.936000000,600
2,5,9.94,9.939000000,597
3,3,10.03,10.023000000,513
3,6,10.03,10.023000000,513
5,2,10.15,10.150000000,386
6,7,10.24,10.232000000,304
7,1,10.32,10.314000000,222
8,8,12.41,12.407000000,106
```

The times are stored inside the PNG, and `./finish times race.png` lists what's at every x.

## Suggestions and marks
With `--lanes` or `--edges`, `picture` suggests the first runner in each lane, always at one of the picture's columns. Two things are separate if their lane was clear at any column between them, even one that the picture leaves out.

Something that lasts more than 2 seconds is no runner. It may be a cloud, or the result of someone being on the line when the capture began. If it comes before the lane's first runner, the lane's x is left empty for the official to fill in, and standard error says from when the lane isn't clear.

A marks file that's written by hand needs only the columns `lane`, `x` and `confirmed`. One bad confirmed mark refuses them all, since leaving a runner out would change the others' places. A confirmed mark is bad if:
- its x isn't a whole number, or is outside the picture, in a gap, on a seam or before the gun;
- it's its lane's second;
- its `picture` is another picture's id, as when the picture has been made again with its columns in other places.

An unconfirmed mark's x and `picture` aren't checked, and it doesn't hold up the others. Standard error names its lane, and the exit code stays 0. If the lane has a confirmed mark too, the message is `lane 4 also has a mark that isn't confirmed`.

## A whole field, by bib
From 800 m up, runners finish in any lane. With `--all`, `picture` suggests every runner in each lane, earliest first and then by lane, and leaves their bibs for the official to fill in.

```sh
./finish picture race.cap -o race.png --lanes 8 --all > suggested.csv
head -n 3 suggested.csv
```
```text
bib,lane,x,confirmed,picture
,4,600,no,pc71c7c20
,5,597,no,pc71c7c20
```

A thing that lasts over 2 seconds isn't suggested, but later runners in its lane are. Standard error says `lane N isn't clear from S to T` for each such thing, since it may hide somebody.

A *start list* says who is in the race. Here is one with four runners, and the official's marks for three of them:

```sh
cat > field.csv <<END
bib,name,team
7,Sam Okoro,"Harriers, East"
12,Ali Demir,
55,Jo Lind,South
214,Émile Roy,North
END
cat > by_bib.csv <<END
bib,lane,x,confirmed,picture
214,4,600,yes,pc71c7c20
7,5,597,yes,pc71c7c20
55,,DNF,yes,pc71c7c20
END
./finish results race.png by_bib.csv --start-list field.csv
```
```text
place,bib,name,team,time,seconds,x,status
1,214,Émile Roy,North,9.94,9.936000000,600,
2,7,Sam Okoro,"Harriers, East",9.94,9.939000000,597,
,55,Jo Lind,South,,,,DNF
,12,Ali Demir,,,,,PENDING
finish: bib 12 isn't confirmed, so it has no time or place
```

A confirmed mark's x may be `DNF`, `DQ` or `DNS`, and that runner doesn't count toward anyone's place. A runner with no confirmed mark is `PENDING`. They're named on standard error, as in the last line above, but the exit code stays 0. Finishers come first, and then those four statuses, each in order of bib. Names and teams are printed as they're listed, in quotes only if they hold a comma, a double quote or a line break.

A start list is CSV with the columns `bib` and `name`, and perhaps `team` and `lane`, in any order. Other columns, capitals in headings and spaces around cells are ignored. Bibs and lanes are whole numbers from 1, so 007 is 7. Any cell but the bib may be empty, and runners may share a lane. A missing column, a bad lane, or a bad or repeated bib refuses the list.

If the marks have a `bib` column, it says whose each mark is, and `lane` isn't read. Otherwise a mark belongs to the runner who has its lane on the list. One bad confirmed mark still refuses them all. With a start list, it's bad if:
- its bib is empty or isn't on the list, or it goes by a lane that hasn't exactly one runner;
- it's its runner's second, or is for another picture, even if it's a status;
- its x is neither a status nor a real column from the gun on.

An unconfirmed mark's bib and x aren't checked, so spare suggestions and earlier laps can stay, and get no warning.

## Who goes through from a heat
`--qualify N` adds a last column, with a start list or without. The first N finishers get a `Q` there, or all of them if fewer finished. N is a whole number from 1. A runner who is `DNF`, `DQ`, `DNS` or `PENDING` never gets a Q, and doesn't use one up.

If runners tie and there's room for only some of them, none of them gets a Q, and nor does anyone behind them. That's for the official to settle, so standard error names them, and the exit code stays 0. In the demo, two runners tie for third:

```sh
./finish results race.png confirmed.csv --qualify 3
```
```text
place,lane,time,seconds,x,qualified
1,4,9.94,9.936000000,600,Q
2,5,9.94,9.939000000,597,Q
3,3,10.03,10.023000000,513,
3,6,10.03,10.023000000,513,
5,2,10.15,10.150000000,386,
6,7,10.24,10.232000000,304,
7,1,10.32,10.314000000,222,
8,8,12.41,12.407000000,106,
finish: lanes 3, 6 tie for the last Q, so none of them has one
```

## A live camera
A capture or a marks file may be `-`, for standard input. A live race can't be sent again, so keep a copy of it with `tee`. Here `camera` stands for your camera's own program:

```sh
camera | tee -p -i race.cap | ./finish picture - -o race.png --lanes 8 > marks.csv
```

A plain `tee` ends when `finish` does. With `-p` it copies until the camera stops, and with `-i` it outlasts Ctrl-C. If yours has no `-p`, write `(trap '' PIPE INT; tee race.cap)`. After damage, `tee` holds up the camera until the picture is saved.

A first Ctrl-C or TERM ends a piped capture at the whole columns read so far. The picture is still saved, unless a second Ctrl-C stops the command. With a regular file, the first signal stops it.

## When a capture breaks off
A capture ends at its first damage: a column that's cut short, or whose counter or timestamp doesn't rise. `picture` doesn't wait for more. It saves the picture and prints the suggestions of the columns before that, says where they stop, and exits with 3. A runner may have come after the damage.

```sh
head -c -1 race.cap | ./finish picture - -o short.png || echo "exit code $?"
```
```text
finish: -: the column at byte 6189394 is cut short
finish: the picture stops at 12.999000000
exit code 3
```

A signal ends a piped capture in the same way, with `interrupted` as the reason. A file is read as far as it went at the start. If it's longer once that has been read, it has broken off there, and `still growing` is said beside any damage.

A capture with a bad header, or with no whole column, is refused.

## A picture never replaces a capture
`picture` refuses if `-o` is the file that the capture is read from, by name or on standard input. It also refuses any regular file that begins with `FINISH01`, even through a link. It looks before it reads, and again when it saves, since a copy by `tee` starts empty. The exit code is then 1, even if the capture broke off, and there are no suggestions.

## Options of `picture`
| Option | Default | Meaning |
|-|-|-|
| `--direction left` | `right` | The way that the runners move |
| `--color red` | all | Shows red, green or blue alone, in gray. A gap then has long white dashes, and a seam short ones |
| `--tolerance N` | 32 | A pixel has changed if a color is more than N from the empty track's |
| `--threshold N` | 1% of the height | A column is empty if fewer than N pixels changed. 0 keeps everything |
| `--margin N` | 40 | How many columns stay at each end of an empty stretch |
| `--lanes N` | | Suggests marks for N lanes of equal height, with lane 1 at the top |
| `--edges 500,380,290` | | Or for the lanes between these rows, with lane 1 first |
| `--after 95s` | `0s` | Suggests nothing sooner after the gun, as for a race of several laps |
| `--all` | | Suggests every runner in each lane. It needs `--lanes` or `--edges` |

## Exit codes
| Code | Meaning |
|-|-|
| 0 | The command did its job, though it may have printed warnings |
| 1 | An input was refused, or the lanes don't fit the capture |
| 2 | The command line is bad, or a file can't be read or written |
| 3 | A picture was saved, but may lack runners |

## Limits
**The picture can lack something.**
- The line has to be empty for the first 31 columns, since the empty track is learned from them. Someone who is on the line then is taken for the track, so a later runner who looks the same can be cut out.
- The threshold can remove hands, feet or a whole runner in a very narrow lane, since it counts the pixels of the whole column, and not of a lane. Lower `--threshold` to keep them.

**A suggestion is only a guess,** so check each one against the picture.
- A change of light that lasts 2 seconds or less can be suggested, as can one in the capture's last 2 seconds.
- A gap or `--after` can make a suggestion late, with no warning. A runner who arrives during a gap, or is already on the line at `--after`, is suggested at a later column, if at all.
- Runners who overlap in a lane get one suggestion, and one who is astride two lanes may get two.

**Some trouble with a capture isn't noticed, or loses the picture.**
- Bytes that are lost in the middle of a capture can give a made-up column, since pixels are then read as a counter and a timestamp. That column's time is wrong, and so is the time at which the picture is said to stop.
- A file whose writer pauses throughout the reading is taken to be whole, so wait until the recording has stopped.
- A closed terminal or a read error gives no picture at all, so keep a copy of a live capture.

**Saving has a few exceptions.**
- A capture whose first bytes reach `-o` only as the finished picture is being put in place can't be noticed, and is replaced.
- `demo -o` does replace a capture.
- An interrupted save can leave a hidden file beside the picture, as large as the picture itself. It stays until the next save to that name.

**Marks and results need some care.**
- Use the PNG that `finish` wrote, and not an edited copy, since the times are stored inside it.
- If the marks have no `picture` column, nothing checks which picture they're for.
- Confirming a mark later can move a Q, since a runner who isn't confirmed doesn't use one up.
- Don't write `"` as a ditto mark, since CSV takes all that's between two of them for one cell. Marks and start lists are refused if a cell's opening quote is followed, spaces and tabs aside, by a comma or the line's end, and isn't closed on that line. That holds for every row and column, confirmed or not, read or not. So a cell of several lines can't begin with a comma or a line break, though that's valid CSV.
- A ditto mark with other text after it, as in `" again`, isn't caught by that rule, and can still swallow rows.

**One exit code is irregular.** A mistyped `--edges` exits with 1, and not 2.

## The capture format
Numbers are unsigned and little-endian, and times are nanoseconds on the camera's clock.

| Part | Bytes |
|-|-|
| Header | `FINISH01`, the time of the gun (8), the pixels in a column (2) |
| Each column | the camera's counter (8), the timestamp (8), then red, green and blue (1 each) for each pixel from the top |

Counters and timestamps must rise. A counter that skips means that the camera dropped columns.

## Speed
A file is read on all cores, and a pipe as fast as it can be written. Vector code measures activity, separates the colors, transposes and reverses. The PNG isn't compressed, and goes to the disk while it's being painted.

Until the capture ends, the columns that will be shown wait in nameless scratch files beside the picture. Those take about as much room as a color picture, and the system usually keeps them in its cache, which the memory below leaves out. The columns wait in memory instead if the disk has no room for both, or if `-o` names a link or /dev/null.

These are for 2,048-pixel columns at 10,000 a second, from `picture --lanes 8` through to `results`, on four cores with a disk that writes 2 GB a second. `slow/meet.py` makes the captures and times them.

| Capture | From a cached file | From a pipe | Memory |
|-|-|-|-|
| A minute with 8 runners (3.7 GB) | 0.25 s | 1.8 s | 11 MB |
| Two minutes with 120 runners (7.4 GB) | 1.25 s | 4.6 s | 31 MB |

The second picture is 1.1 GB, and saving it takes 0.6 s. Just emptying the two pipes takes 1.7 s and 3.8 s.

## What is proved, and what is only tested
The proofs cover the steps between reading and writing. Reading the files and the command line, and printing or saving the answers, are only tested. No proof says that a run ends, or that it doesn't panic. `stet prove` checks the proofs, and `stet test --scripts` runs the tests.

### Proved
**Of the columns and their times** (src/strip.stet):
- A column is only removed if fewer of its pixels than `--threshold` are more than `--tolerance` from the empty track. The first column, the last and the one after a drop are never removed.
- The empty track starts as the median of the first 31 good columns. It only moves after an empty column, and by one level toward it. So a runner who looks like that track can still be cut out.
- Just the columns before the first whose counter or timestamp doesn't rise are used. The capture counts as damaged just if there's such a column, or if its last is cut short. It stops at the time of its last good column.
- The times that are stored in the picture list every kept column once and in order, with the camera's own counter and timestamp. The earliest is at the end that the runners move toward.
- In that list, two columns touch only if the camera took one right after the other. A gap has an x for each dropped column, up to 64, and a seam counts the columns that were removed there.

**Of the pixels** (`pixels_match_times`, in src/proofs/picture.stet):
- Each x shows the pixels of the column whose time is listed there, each in its own row, in either direction and for any `--color`. Where a gap or a seam is listed, that's what is drawn. This covers the vector code that transposes, reverses and separates the colors.

Each step of that is proved, but handing the work from one step or core to the next is only tested. So is that a scratch file gives back what was stored in it.

**Of the exit code:**
- `picture` never chooses 0 once it has found damage or growth, or has caught a signal. Noticing the growth and the signals, and exiting with the code that it chose, are only tested.
- Nothing exits with 3 unless a picture was saved.

**Of the results by lane** (src/lane_results.stet and src/clock.stet):
- Marks are accepted just if each confirmed one is on a real column, doesn't name another picture, isn't before the gun, and is its lane's only confirmed one.
- Just the confirmed ones get a place, and each has the exact time of the column at its x.
- A mark in an earlier column beats one in a later column, and marks tie just if they're in the same one. A place is one more than the number of faster finishers, and the fastest are listed first.
- Rounding to hundredths never makes a time faster, and adds less than a hundredth.
- The lanes that are picked for a warning are just those with an unconfirmed mark. Printing the warnings, once each and in order, is only tested.

**Of the results with a start list** (src/field_results.stet):
- Everyone on the list is in the results exactly once, and nobody else is.
- A runner's time or status is that of their own confirmed mark, which has their bib or a lane that's theirs alone. Just those with no such mark are `PENDING`.
- Marks are accepted just if each confirmed one is a listed runner's only confirmed one, doesn't name another picture, and is a status or on a real column from the gun on.
- Times, ties and places are as above, counting only finishers.

**Of who is chosen for a Q** (src/qualify.stet), with a start list or without:
- No more than N runners are chosen, and only finishers are.
- A finisher is chosen just if N is enough for them and for every other finisher who was as fast or faster. So no finisher is left out in favor of one who didn't beat them. A `PENDING` runner isn't a finisher, and may be faster than those who are chosen.
- There's a warning of a tie just if one of the first N finishers isn't chosen.

### Checked on every run
- Counters and timestamps rise, and a column still has its own when its pixels are set aside.
- The pixels that were set aside fill the picture's width exactly.
- The stored times match their checksum and the picture's width, and run one way.

### Only tested
- **Reading.** Each column of a file or a pipe is passed on once and in order. A capture that breaks off gives exactly the picture and suggestions of its good columns. Ditto marks are refused.
- **The picture.** Empty stretches do get shortened, to the margin, and the track does follow the light. The colors of gaps and seams, the ruler, the picture's id, and the PNG's chunks and checksums are right. `--direction`, `--color` and the lanes' options are passed on.
- **Saving.** A picture is saved whole or not at all, and doesn't replace a capture or a file that can't be read. A bad `-o` is reported before the capture is read.
- **Suggestions.** They find the runners, keep to the limit of 2 seconds, and separate runners who have a clear lane between them, with `--all` and without. That has been tried on made-up runners and clouds only. `--all` never changes the picture.
- **Results.** Tied runners and those with a status are listed in the right order. The printed Qs are on just the chosen runners' rows, the warning of a tie names the right runners, and `--qualify` changes no other cell.

The tests in src/scenes/ run the whole program on a simulated machine, with a file for each subject. They compare `picture` with a plain version, src/plain.tests, on generated races that are whole, damaged or interrupted. Results with a start list, and the Qs with one or without, are compared with plain versions too.

The scripts in test/ run the built program. live.py tries real signals and the `tee` above, overwrite.py aims `-o` at real captures, large_field.py takes 300,000 runners from capture to results, and readme.py runs this page's examples.
