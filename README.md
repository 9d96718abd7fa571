# finish

Makes finish pictures from a race camera's columns, and reads times from an official's marks.

A finish camera sees only the line, one column of pixels at each instant. `finish` lays those columns side by side, so that the picture's horizontal axis is time. It shortens empty stretches, suggests where each lane's runner arrives, and turns confirmed marks into times and places.

## Try it
Build it with `stet build -o tmp/finish`, and then:

```sh
cd tmp
./finish demo -o race.cap                                    # a made-up 100 m final
./finish picture race.cap -o race.png --lanes 8 > marks.csv  # the picture, and a suggestion for each lane
```

Open race.png. The winner is on the right, and a ruler gives the time. A wide magenta stripe is a **gap**, where the camera dropped columns. A thin blue line is a **seam**, where an empty stretch was shortened.

marks.csv has a row such as `4,600,no,pc71c7c20` for each lane: the lane, the x in the picture counting from 0 at the left, whether it's confirmed, and the picture's id. The official moves each x to the front of the torso, and changes `no` to `yes`. To accept them all as they are:

```sh
sed 's/,no,/,yes,/' marks.csv > confirmed.csv
./finish results race.png confirmed.csv
```
```text
place,lane,time,seconds,x
1,4,9.94,9.936000000,600
2,5,9.94,9.939000000,597
3,3,10.03,10.023000000,513
3,6,10.03,10.023000000,513
5,2,10.15,10.150000000,386
6,7,10.24,10.232000000,304
7,1,10.32,10.314000000,222
8,8,12.41,12.407000000,106
```

`time` is rounded up to the hundredth, and `seconds` is exact. A marks file that's written by hand needs only `lane`, `x` and `confirmed`. With `picture`, it's refused if the picture has been made again with its columns in other places.

`./finish times race.png` lists what's at every x. The times are stored inside the PNG, so use the file that `finish` wrote, and not an edited copy.

## Options of `picture`
| Option | Default | Meaning |
|-|-|-|
| `--direction left` | `right` | The way that the runners move |
| `--color red` | all | Shows red, green or blue alone, in gray. Gaps and seams are then white and black |
| `--tolerance N` | 32 | A pixel has changed if a color is more than N from the empty track's |
| `--threshold N` | 1% of the height | A column is empty if fewer than N pixels changed. 0 keeps everything |
| `--margin N` | 40 | How many columns stay at each end of an empty stretch |
| `--lanes N` | | Suggests marks for N lanes of equal height, with lane 1 at the top |
| `--edges 500,380,290` | | Or for the lanes between these rows, with lane 1 first |
| `--after 95s` | `0s` | Suggests nothing sooner after the gun, as for a race of several laps |

A capture or a marks file may be `-`, for standard input. The exit code is 1 if an input is refused or the lanes don't fit it, and 2 for a bad command line or a file that can't be read or written.

## The capture format
Numbers are unsigned and little-endian, and times are nanoseconds on the camera's clock.

| Part | Bytes |
|-|-|
| Header | `FINISH01`, the time of the gun (8), the pixels in a column (2) |
| Each column | the camera's counter (8), the timestamp (8), then red, green and blue (1 each) for each pixel from the top |

Counters and timestamps must rise. A counter that skips means that the camera dropped columns. **The line has to be empty for the first 31 columns,** since the empty track is learned from them.

## Speed
A file is read on all cores, and a pipe as fast as it can be written. Vector code measures activity, separates the colors, transposes and reverses. The PNG isn't compressed, and goes to the disk while it's being painted.

Until the capture ends, the columns that will be shown wait in nameless scratch files beside the picture. Those take about as much room as a color picture, and the system usually keeps them in its cache, which the memory below leaves out. The columns wait in memory instead if the disk has no room for both, or if `-o` names a link or a device.

These are for 2,048-pixel columns at 10,000 a second, from `picture --lanes 8` through to `results`, on four cores with a disk that writes 2 GB a second. `slow/meet.py` makes the captures and times them.

| Capture | From a cached file | From a pipe | Memory |
|-|-|-|-|
| A minute with 8 runners (3.7 GB) | 0.25 s | 1.8 s | 11 MB |
| Two minutes with 120 runners (7.4 GB) | 1.25 s | 4.6 s | 31 MB |

The second picture is 1.1 GB, and saving it takes 0.6 s. Just emptying the two pipes takes 1.7 s and 3.8 s.

## How it's checked
**Proved:**
- Shortening removes only columns whose measured activity is below the threshold, and never the one after a drop. It keeps the others unchanged and in order.
- Each kept column adds its own timestamp to the picture's list of times, once and in order. For runners who move right, the list is then reversed and otherwise unchanged.
- In that list, two columns touch only if their counters are consecutive, and a column that follows a drop has a gap beside it.
- If a set of marks is accepted, just the confirmed ones get a place, and each has the exact time of the column at its x.
- Marks in the same column tie, and a place is one more than the number of faster runners.
- Rounding to hundredths never makes a time faster, and adds less than a hundredth.

**Checked on every run:** counters and timestamps rise, each column that's set aside to be drawn has the stamp that's listed at its place, those columns and the markers fill the picture's width exactly, and the stored times match their checksum and the picture's width.

**Only tested:** the vector code, against plain versions; reading a capture on several cores and measuring activity; that empty stretches do get shortened; the scratch files; drawing the pixels, gaps, seams and the ruler; the PNG, saving it whole or not at all, and the times in it; the suggestions, on made-up runners only; reading marks, and which are refused; and the printed text. The whole `picture` command is also compared with a plain version, src/plain.tests, on generated races.
