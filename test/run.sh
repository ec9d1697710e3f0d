#!/bin/sh
# Tries what a simulated machine can't show: real pipes, signals, threads and the largest sizes.
set -eu

fail() { echo "$*"; exit 1; }

# Runs a command that may fail. Its exit code goes in a file, so that it can be in a pipeline.
attempt() {
  code=0
  "$@" || code=$?
  echo $code > code
}

# Takes the code that the last attempt should have given, and what to call that attempt.
expect_exit() {
  [ "$(cat code)" = "$1" ] || fail "$2 gave $(cat code), and not $1: $(cat err)"
  rm code
}

expect_message() { grep -q "$1" err || fail "expected \"$1\", but got: $(cat err)"; }

expect_missing() { [ ! -e "$1" ] || fail "a failed run wrote $1"; }

# Pipes, files and any number of cores give the same bytes.
head -c $((720 * 576 * 100)) /dev/urandom > in
"$PROGRAM" --size 720x576 in out --log log
grep -q '^100 frames read' log || fail "unexpected log: $(cat log)"
cat in | STET_CORES=1 "$PROGRAM" --size 720x576 - - --log piped.log | cmp - out
cmp log piped.log
"$PROGRAM" --size 720x576 in /dev/null --log /dev/null

# A file of large frames is read twice, and a pipe once.
cat in in in in > large
"$PROGRAM" --size 1920x1080 large out --log log
cat large | "$PROGRAM" --size 1920x1080 - - --log piped.log | cmp - out
cmp log piped.log

# A file that becomes shorter fails the run. It's cut while the pipe holds up the first frame, so
# the second reading is still far from the new end.
mkfifo frames
"$PROGRAM" --size 1920x1080 large - --log shortened.log > frames 2> err &
running=$!
{
  head -c 1 > /dev/null
  truncate -s $((1920 * 1080 * 40)) large
  cat > /dev/null
} < frames
attempt wait $running
expect_exit 2 "a cut file"
expect_message "the input became shorter"
expect_missing shortened.log

# A file that gives its size as 0 is still read to its end. This one holds "Linux" and a newline.
sizeless=/proc/sys/kernel/ostype
if [ -r $sizeless ]; then
  "$PROGRAM" --size 1x2 $sizeless out --log log
  grep -q '^3 frames read' log || fail "unexpected log: $(cat log)"
fi

# The widest and the tallest frames, with nothing moving, come out as they went in.
for size in 65535x8 8x65535; do
  head -c $((65535 * 8)) in > frame
  cat frame frame frame > still
  "$PROGRAM" --size $size still - --log log | cmp - still
done

# So do a stream's, in every plane.
for size in 'W65535 H8' 'W8 H65535'; do
  {
    echo "YUV4MPEG2 $size C444 Ip"
    for _ in 1 2 3; do echo FRAME; head -c $((65535 * 8 * 3)) in; done
  } > still.y4m
  "$PROGRAM" still.y4m - --log log | cmp - still.y4m
done

# A stream gives the same bytes from a file that's read twice as from any kind of pipe.
{
  echo 'YUV4MPEG2 W720 H576 F25:1 It'
  for n in $(seq 0 79); do
    echo "FRAME X$n"
    dd if=large bs=$((720 * 576 * 3 / 2)) skip=$n count=1 2> /dev/null
  done
} > tape.y4m
"$PROGRAM" tape.y4m out --log log
grep -q '^80 frames read' log || fail "unexpected log: $(cat log)"
"$PROGRAM" - - --log piped.log < tape.y4m | cmp - out
cat tape.y4m | STET_CORES=1 "$PROGRAM" - - --log piped.log | cmp - out
cat tape.y4m | "$PROGRAM" /dev/fd/3 - --log piped.log 3<&0 | cmp - out
cmp log piped.log

# A pipe may give a line a piece at a time.
printf 'YUV4MPEG2 W1 H2 Cmono Ip\nFRAME\naaFRAME\naa' > expected
for piece in YUV4 'MPEG2 W1 H2 Cmono' '\nFR' 'AME' '\na' 'aFRAME X' 'y\n' aa; do
  printf "$piece"
  sleep 0.05
done | "$PROGRAM" - - --log log | cmp - expected

# A first line can promise frames of 12 GB that aren't there.
printf 'YUV4MPEG2 W65535 H65535 C444\nFRAME\naa' | attempt "$PROGRAM" - huge 2> err
expect_exit 1 "a huge frame that isn't there"
expect_missing huge

# The input isn't written over, whether it's named by a link or comes as standard input.
cp still kept
ln -s still link
for arguments in "- still" "- out --log still" "link still" "still out --log link"; do
  attempt "$PROGRAM" --size 8x65535 $arguments < still 2> err
  expect_exit 2 "$arguments"
  expect_message "the same file as INPUT"
  cmp still kept
done

# Nor is it if a header has already been read from standard input.
{ echo header; cat kept; } > headed
cp headed still
{ read -r _; attempt "$PROGRAM" --size 8x65535 - out --log still 2> err; } < still
cmp still headed
expect_exit 2 "a log over an input that's partly read"

# The log doesn't replace the output, even through a link to a file that isn't there yet.
ln -s clean latest
attempt "$PROGRAM" --size 8x65535 kept latest --log clean 2> err
expect_exit 2 "a log where the output's link leads"
expect_missing clean

# The output can be a pipe that's named by its descriptor, as with a shell's >(command).
"$PROGRAM" --size 8x65535 kept /dev/fd/3 --log log 3>&1 | cmp - kept

# Three hours of frames end on the exact time, even where that takes more than 64 bits.
head -c $((2 * 324000)) /dev/zero > long
for case in 30000:1001,10810766.633 1:2147483647,695782554144353000.000; do
  "$PROGRAM" --size 1x2 --rate ${case%,*} --times - long out --log log > times
  [ "$(wc -l < times)" -eq 324001 ] && [ "$(tail -n 1 times)" = ${case#*,} ] ||
    fail "unexpected times at ${case%,*}, ending with $(tail -n 1 times)"
done

# Expects exit code 3 and no log. Takes the arguments as one string, which may end in a pipeline.
expect_write_failure() {
  eval "attempt \"\$PROGRAM\" 2> err --log unwritten.log $1" > /dev/null
  expect_exit 3 "$1"
  expect_missing unwritten.log
}

# A run fails if its times can't be written. A pipe can't hold all of these.
head -c $((2 * 20000)) /dev/zero > short
for list in '- | true' '/dev/stdout | true' '/dev/fd/3 3>&1 | true' '- > /dev/full' /dev/full .; do
  expect_write_failure "--size 1x2 --rate 25:1 short out --times $list"
done

# A run fails if the reader of the frames closes the pipe, however that's named.
for output in '- | true' '- | head -c 1000000' '/dev/stdout | true' '/dev/fd/3 3>&1 | true'; do
  expect_write_failure "--size 720x576 in $output"
done

# A run that's stopped leaves no file behind.
mkdir stopped
mkfifo pipe
"$PROGRAM" --size 720x576 pipe stopped/out --log stopped/log \
  --rate 25:1 --times stopped/times 2> err &
running=$!
exec 3> pipe
cat in >&3
kill -TERM $running
attempt wait $running
exec 3>&-
expect_exit 143 "a stopped run"
[ -z "$(ls -A stopped)" ] || fail "left behind: $(ls -A stopped)"
