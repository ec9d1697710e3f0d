#!/bin/sh
# The footage, the output and the log are tried in every way that each can be named. A run is
# refused if two of them are in one place, and works if they aren't.
set -eu

head -c $((8 * 8 * 5)) /dev/urandom > footage
failures=0

# Each way has the command's words, and then any redirection. @ stands for the file.
inputs='@
./@
@.link
@.hard
- < @
- <> @
/dev/stdin < @
- 0<&7'

outputs='@
./@
@.link
@.hard
- >> @
- 1<> @
/dev/stdout >> @
/dev/fd/3 3>> @'

logs='--log @
--log ./@
--log @.link
--log @.hard
2>> @
2<> @
--log /dev/stderr 2>> @
--log /dev/fd/4 4>> @'

# Lists the ways, with this file in them.
ways() { echo "$1" | sed "s/@/$2/g"; }

# Runs the program in a new folder, and sets `code`. There "old" is an earlier output, "new" and
# "log" don't exist yet, and a frame has been read from descriptor 7.
run() {
  rm -rf place
  mkdir place
  cp footage place/tape
  ln place/tape place/tape.hard
  ln -s tape place/tape.link
  cp footage place/old
  ln place/old place/old.hard
  ln -s old place/old.link
  ln -s new place/new.link
  ln -s log place/log.link

  code=0
  (
    cd place
    exec 7< tape
    dd bs=64 count=1 <&7 > /dev/null 2>&1
    eval "\"\$PROGRAM\" --size 8x8 $1"
  ) 2> err || code=$?
}

report() {
  echo "$1 (exit code $code): $2"
  failures=$((failures + 1))
}

spares_footage() {
  run "$1"
  cmp -s footage place/tape && cmp -s footage place/tape.hard || report "footage changed" "$1"
  [ $code = 2 ] || report "not refused" "$1"
}

is_refused() {
  run "$1"
  [ $code = 2 ] && grep -qs 'the log is the same file as OUTPUT' err place/old place/new ||
    report "not refused" "$1"
}

IFS='
'
for input in $(ways "$inputs" tape); do
  for output in $(ways "$outputs" tape); do spares_footage "$input $output"; done
  for log in $(ways "$logs" tape); do spares_footage "$input out $log"; done

  # Not even the refusal is printed into the footage.
  spares_footage "$input - --log log >> tape 2>&1"
done

for output in $(ways "$outputs" old); do
  for log in $(ways "$logs" old); do is_refused "tape $output $log"; done
done

# Nor can a file that isn't there yet be both. It has no hard link.
for output in $(ways "$outputs" new | grep -v hard); do
  for log in $(ways "$logs" new | grep -v hard); do is_refused "tape $output $log"; done
done

# In one pipe, the log would be taken for a part of a frame.
for output in - /dev/stdout '/dev/fd/3 3>&1'; do
  for log in '--log /dev/stdout' '--log /dev/fd/4 4>&1' '2>&1'; do
    run "tape $output $log | cat > piped"
    cat err place/piped > printed
    echo "decomb: the log is the same file as OUTPUT" | cmp -s - printed ||
      report "not refused" "tape $output $log | cat"
  done
done

"$PROGRAM" --size 8x8 footage frames --log decisions

# Whatever is in its own place gets just what it should.
works() {
  run "$1"
  [ $code = 0 ] && cmp -s frames place/new && cmp -s decisions place/log || report "failed" "$1"
}

for log in $(ways "$logs" log | grep -v hard); do
  for output in $(ways "$outputs" new | grep -v hard); do works "tape $output $log"; done
  for output in - /dev/stdout '/dev/fd/3 3>&1'; do works "tape $output $log | cat > new"; done
done

for input in $(ways "$inputs" tape | grep -v '&7'); do works "$input new --log log"; done
works "tape new --log /dev/stdout | cat > log"
works "tape new --log /dev/fd/4 4>&1 | cat > log"

[ $failures = 0 ]
