#!/bin/sh
# Tries what a simulated machine can't show: real pipes, signals, threads and the largest sizes.
set -eu

fail() { echo "$*"; exit 1; }

# Pipes, files and any number of cores give the same bytes.
head -c $((720 * 576 * 100)) /dev/urandom > in
"$PROGRAM" --size 720x576 in out --log log
grep -q '^100 frames read' log || fail "unexpected log: $(cat log)"
cat in | STET_CORES=1 "$PROGRAM" --size 720x576 - - --log piped.log | cmp - out
cmp log piped.log
"$PROGRAM" --size 720x576 in /dev/null --log /dev/null

# A file of large frames is read twice, and a pipe once.
cat in in in in > large
"$PROGRAM" --size 1920x1080 large out --log log
cat large | "$PROGRAM" --size 1920x1080 - - --log piped.log | cmp - out
cmp log piped.log

# A file that becomes shorter fails the run. It's cut while the pipe holds up the first frame, so
# the second reading is still far from the new end.
mkfifo frames
"$PROGRAM" --size 1920x1080 large - --log shortened.log > frames 2> err &
running=$!
{
  head -c 1 > /dev/null
  truncate -s $((1920 * 1080 * 40)) large
  cat > /dev/null
} < frames
code=0
wait $running || code=$?
[ $code = 2 ] && grep -q "the input became shorter" err || fail "a cut file gave $code: $(cat err)"
[ ! -e shortened.log ] || fail "a failed run wrote its log"

# A file that gives its size as 0 is still read to its end. This one holds "Linux" and a newline.
sizeless=/proc/sys/kernel/ostype
if [ -r $sizeless ]; then
  "$PROGRAM" --size 1x2 $sizeless out --log log
  grep -q '^3 frames read' log || fail "unexpected log: $(cat log)"
fi

# The widest and the tallest frames, with nothing moving, come out as they went in.
for size in 65535x8 8x65535; do
  head -c $((65535 * 8)) in > frame
  cat frame frame frame > still
  "$PROGRAM" --size $size still - --log log | cmp - still
done

# So do a stream's, in every plane.
for size in 'W65535 H8' 'W8 H65535'; do
  {
    echo "YUV4MPEG2 $size C444 Ip"
    for _ in 1 2 3; do echo FRAME; head -c $((65535 * 8 * 3)) in; done
  } > still.y4m
  "$PROGRAM" still.y4m - --log log | cmp - still.y4m
done

# A stream gives the same bytes from a file that's read twice as from any kind of pipe.
{
  echo 'YUV4MPEG2 W720 H576 F25:1 It'
  for n in $(seq 0 79); do
    echo "FRAME X$n"
    dd if=large bs=$((720 * 576 * 3 / 2)) skip=$n count=1 2> /dev/null
  done
} > tape.y4m
"$PROGRAM" tape.y4m out --log log
grep -q '^80 frames read' log || fail "unexpected log: $(cat log)"
"$PROGRAM" - - --log piped.log < tape.y4m | cmp - out
cat tape.y4m | STET_CORES=1 "$PROGRAM" - - --log piped.log | cmp - out
cat tape.y4m | "$PROGRAM" /dev/fd/3 - --log piped.log 3<&0 | cmp - out
cmp log piped.log

# A pipe may give a line a piece at a time.
printf 'YUV4MPEG2 W1 H2 Cmono Ip\nFRAME\naaFRAME\naa' > expected
for piece in YUV4 'MPEG2 W1 H2 Cmono' '\nFR' 'AME' '\na' 'aFRAME X' 'y\n' aa; do
  printf "$piece"
  sleep 0.05
done | "$PROGRAM" - - --log log | cmp - expected

# A first line can promise frames of 12 GB that aren't there.
code=0
printf 'YUV4MPEG2 W65535 H65535 C444\nFRAME\naa' | "$PROGRAM" - huge 2> err || code=$?
[ $code = 1 ] && [ ! -e huge ] || fail "expected 1 and no file, but got $code: $(cat err)"

# The input isn't written over, whether it's named by a link or comes as standard input.
cp still kept
ln -s still link
for arguments in "- still" "- out --log still" "link still" "still out --log link"; do
  code=0
  "$PROGRAM" --size 8x65535 $arguments < still 2> err || code=$?
  [ $code = 2 ] && grep -q 'the same file as INPUT' err || fail "$arguments gave $code: $(cat err)"
  cmp still kept
done

# Nor is it if a header has already been read from standard input.
{ echo header; cat kept; } > headed
cp headed still
code=0
{ read -r _; "$PROGRAM" --size 8x65535 - out --log still 2> err; } < still || code=$?
cmp still headed
[ $code = 2 ] || fail "expected 2, but got $code: $(cat err)"

# The log doesn't replace the output, even through a link to a file that isn't there yet.
ln -s clean latest
code=0
"$PROGRAM" --size 8x65535 kept latest --log clean 2> err || code=$?
[ $code = 2 ] && [ ! -e clean ] || fail "expected 2 and no file, but got $code: $(cat err)"

# The output can be a pipe that's named by its descriptor, as with a shell's >(command).
"$PROGRAM" --size 8x65535 kept /dev/fd/3 --log log 3>&1 | cmp - kept

# Three hours of frames end on the exact time, even where that takes more than 64 bits.
head -c $((2 * 324000)) /dev/zero > long
for case in 30000:1001,10810766.633 1:2147483647,695782554144353000.000; do
  "$PROGRAM" --size 1x2 --rate ${case%,*} --times - long out --log log > times
  [ "$(wc -l < times)" -eq 324001 ] && [ "$(tail -n 1 times)" = ${case#*,} ] ||
    fail "unexpected times at ${case%,*}, ending with $(tail -n 1 times)"
done

# If the times can't be written, it exits with 3 and writes no log. A pipe can't hold all of these.
head -c $((2 * 20000)) /dev/zero > short
timed() {
  code=0
  "$PROGRAM" --size 1x2 --rate 25:1 short out --log unwritten.log --times "$1" 2> err || code=$?
  echo $code > code
}

for list in '- | true' '/dev/stdout | true' '/dev/fd/3 3>&1 | true' '- > /dev/full' /dev/full .; do
  eval "timed $list"
  [ "$(cat code)" = 3 ] && [ ! -e unwritten.log ] || fail "$list gave $(cat code): $(cat err)"
done

# So it does if the reader of the frames closes the pipe, however that's named.
piped() {
  code=0
  "$PROGRAM" --size 720x576 in "$1" --log unwritten.log 2> err || code=$?
  echo $code > code
}

for output in '- | true' '- | head -c 1000000' '/dev/stdout | true' '/dev/fd/3 3>&1 | true'; do
  eval "piped $output" > /dev/null
  [ "$(cat code)" = 3 ] && [ ! -e unwritten.log ] || fail "$output gave $(cat code): $(cat err)"
done

# A run that's stopped leaves no file behind.
mkdir stopped
mkfifo pipe
"$PROGRAM" --size 720x576 pipe stopped/out --log stopped/log \
  --rate 25:1 --times stopped/times 2> err &
running=$!
exec 3> pipe
cat in >&3
kill -TERM $running
code=0
wait $running || code=$?
exec 3>&-
[ $code = 143 ] || fail "expected exit code 143, but got $code: $(cat err)"
[ -z "$(ls -A stopped)" ] || fail "left behind: $(ls -A stopped)"
