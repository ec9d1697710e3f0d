#!/bin/sh
# The footage, the output and the log are tried in every way that each can be named. A run is
# refused if two of them are in one place, and then it changes nothing.
set -eu

head -c $((8 * 8 * 5)) /dev/urandom > footage
failures=0

# Each way has the command's words, and then any redirection. @ stands for the file.
inputs='@
./@
@.link
@.hard
- < @
- <> @
/dev/stdin < @
- 0<&7'

outputs='@
./@
@.link
@.hard
- >> @
- 1<> @
/dev/stdout >> @
/dev/fd/3 3>> @'

logs='--log @
--log ./@
--log @.link
--log @.hard
2>> @
2<> @
--log /dev/stderr 2>> @
--log /dev/fd/4 4>> @'

# Lists the ways, with this file in them.
ways() { echo "$1" | sed "s/@/$2/g"; }

# Runs the program in a new folder, and sets `code`. A frame has been read from descriptor 7.
run() {
  rm -rf place
  mkdir place
  cp footage place/tape
  ln place/tape place/tape.hard
  ln -s tape place/tape.link

  code=0
  (
    cd place
    exec 7< tape
    dd bs=64 count=1 <&7 > /dev/null 2>&1
    eval "\"\$PROGRAM\" --size 8x8 $1"
  ) 2> err || code=$?
}

report() {
  echo "$1 (exit code $code): $2"
  failures=$((failures + 1))
}

spares_footage() {
  run "$1"
  cmp -s footage place/tape && cmp -s footage place/tape.hard || report "footage changed" "$1"
  [ $code = 2 ] || report "not refused" "$1"
}

IFS='
'
for input in $(ways "$inputs" tape); do
  for output in $(ways "$outputs" tape); do spares_footage "$input $output"; done
  for log in $(ways "$logs" tape); do spares_footage "$input out $log"; done

  # Not even the refusal is printed into the footage.
  spares_footage "$input - --log log >> tape 2>&1"
done

[ $failures = 0 ]
