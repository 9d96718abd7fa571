#!/bin/sh
# Takes the demo race from capture to results, as README.md does. It starts in an empty folder.
set -e

"$PROGRAM" demo -o race.cap
"$PROGRAM" picture race.cap -o race.png --lanes 8 > marks.csv
sed 's/,no,/,yes,/' marks.csv > confirmed.csv
"$PROGRAM" results race.png confirmed.csv > results.csv

# Each suggestion is 2 ms behind the front of the chest that the demo draws.
diff - results.csv <<END
place,lane,time,seconds,x
1,4,9.94,9.936000000,600
2,5,9.94,9.939000000,597
3,3,10.03,10.023000000,513
3,6,10.03,10.023000000,513
5,2,10.15,10.150000000,386
6,7,10.24,10.232000000,304
7,1,10.32,10.314000000,222
8,8,12.41,12.407000000,106
END

# A pipe gives the same picture as a file.
"$PROGRAM" demo | "$PROGRAM" picture - -o piped.png
cmp race.png piped.png

# So do a named pipe and a redirected file.
mkfifo camera
cat race.cap > camera &
"$PROGRAM" picture camera -o named.png
wait
cmp race.png named.png
"$PROGRAM" picture - -o redirected.png < race.cap
cmp race.png redirected.png

# A capture isn't overwritten, even if it's redirected.
spares_capture() {
  status=0
  "$PROGRAM" picture - -o only.cap --lanes 8 > refusal 2>&1 || status=$?
  test "$status: $(cat refusal)" = "1: finish: the picture would overwrite the capture"
  cmp race.cap only.cap
}
cp race.cap only.cap
spares_capture < only.cap
spares_capture <> only.cap

# A picture is saved through a link, which stays.
ln -s linked.png link
"$PROGRAM" picture race.cap -o link
test -L link
cmp race.png linked.png

# An output that can't be saved is refused before the capture is read. This one would be refused
# too, with 1.
ln -s nowhere/p.png dangling
for out in dangling camera /dev/full nowhere/p.png .; do
  status=0
  echo junk | "$PROGRAM" picture - -o "$out" 2> refusal || status=$?
  test "$status" = 2
done

# A new picture has the usual mode, one that's made again keeps its own, and nothing else is left.
mkdir modes
(umask 022 && "$PROGRAM" picture race.cap -o modes/p.png)
test -n "$(find modes/p.png -perm 644)"
chmod 640 modes/p.png
"$PROGRAM" picture race.cap -o modes/p.png
test -n "$(find modes/p.png -perm 640)"
test "$(ls -A modes)" = p.png

# A name doesn't have to be UTF-8.
name=$(printf '\377.png')
test -z "$("$PROGRAM" picture race.cap -o "$name" 2>&1)"
cmp race.png "$name"
