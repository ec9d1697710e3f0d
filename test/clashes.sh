#!/bin/sh
# The footage, the output, the log and the times are tried in every way that each can be named. A
# run is refused if two of them are in one place, and works if they aren't.
set -eu

head -c $((8 * 8 * 5)) /dev/urandom > footage
failures=0

# Each way has the command's words, and then any redirection. @ stands for the file.
inputs='@
./@
@.link
@.hard
- < @
- <> @
/dev/stdin < @
- 0<&7'

outputs='@
./@
@.link
@.hard
- >> @
- 1<> @
/dev/stdout >> @
/dev/fd/3 3>> @'

logs='--log @
--log ./@
--log @.link
--log @.hard
2>> @
2<> @
--log /dev/stderr 2>> @
--log /dev/fd/4 4>> @'

times='--times @
--times ./@
--times @.link
--times @.hard
--times - >> @
--times /dev/stdout >> @
--times /dev/fd/5 5>> @'

# Lists the ways, with this file in them.
ways() { echo "$1" | sed "s/@/$2/g"; }

# Runs the program in a new folder, and sets `code`. There "old" is an earlier output, "new",
# "log" and "times" don't exist yet, and a frame has been read from descriptor 7.
run() {
  rm -rf place
  mkdir place
  cp footage place/tape
  ln place/tape place/tape.hard
  ln -s tape place/tape.link
  cp footage place/old
  ln place/old place/old.hard
  ln -s old place/old.link
  ln -s new place/new.link
  ln -s log place/log.link
  ln -s times place/times.link

  code=0
  (
    cd place
    exec 7< tape
    dd bs=64 count=1 <&7 > /dev/null 2>&1
    eval "\"\$PROGRAM\" --size 8x8 --rate 25:1 $1"
  ) 2> err || code=$?
}

report() {
  echo "$1 (exit code $code): $2"
  failures=$((failures + 1))
}

spares_footage() {
  run "$1"
  cmp -s footage place/tape && cmp -s footage place/tape.hard || report "footage changed" "$1"
  [ $code = 2 ] || report "not refused" "$1"
}

# Takes the arguments, and then the message if it isn't about the log and the output.
is_refused() {
  run "$1"
  [ $code = 2 ] && grep -qs -e "${2:-the log is the same file as OUTPUT}" err place/old place/new ||
    report "not refused" "$1"
}

IFS='
'
for input in $(ways "$inputs" tape); do
  for output in $(ways "$outputs" tape); do spares_footage "$input $output"; done
  for log in $(ways "$logs" tape); do spares_footage "$input out $log"; done
  for list in $(ways "$times" tape); do spares_footage "$input out $list"; done

  # Not even the refusal is printed into the footage.
  spares_footage "$input - --log log >> tape 2>&1"
done

for output in $(ways "$outputs" old); do
  for log in $(ways "$logs" old); do is_refused "tape $output $log"; done
done

# Nor can a file that isn't there yet be both. It has no hard link.
for output in $(ways "$outputs" new | grep -v hard); do
  for log in $(ways "$logs" new | grep -v hard); do is_refused "tape $output $log"; done
done

# Nor can the times be where the output or the log is, whether or not that's there yet.
for file in old new; do
  for list in $(ways "$times" $file | grep -v new.hard); do
    for output in $(ways "$outputs" $file | grep -v new.hard); do
      is_refused "tape $output $list" '--times is the same file as OUTPUT'
    done

    for log in $(ways "$logs" $file | grep -v new.hard); do
      is_refused "tape out $log $list" '--times is the same file as the log'
    done
  done
done

# In one pipe, the log would be taken for a part of a frame.
for output in - /dev/stdout '/dev/fd/3 3>&1'; do
  for log in '--log /dev/stdout' '--log /dev/fd/4 4>&1' '2>&1'; do
    run "tape $output $log | cat > piped"
    cat err place/piped > printed
    echo "decomb: the log is the same file as OUTPUT" | cmp -s - printed ||
      report "not refused" "tape $output $log | cat"
  done
done

# So would the times, and the log would be taken for a time.
for list in '--times -' '--times /dev/stdout' '--times /dev/fd/5 5>&1'; do
  for other in - /dev/stdout '/dev/fd/3 3>&1' 'out --log /dev/stdout' 'out 2>&1'; do
    run "tape $other $list | cat > piped"
    cat err place/piped > printed
    case $other in out*) name='the log' ;; *) name=OUTPUT ;; esac
    echo "decomb: --times is the same file as $name" | cmp -s - printed ||
      report "not refused" "tape $other $list | cat"
  done
done

"$PROGRAM" --size 8x8 footage frames --log decisions

# Whatever is in its own place gets just what it should.
works() {
  run "$1"
  [ $code = 0 ] && cmp -s frames place/new && cmp -s decisions place/log || report "failed" "$1"
}

for log in $(ways "$logs" log | grep -v hard); do
  for output in $(ways "$outputs" new | grep -v hard); do works "tape $output $log"; done
  for output in - /dev/stdout '/dev/fd/3 3>&1'; do works "tape $output $log | cat > new"; done
done

for input in $(ways "$inputs" tape | grep -v '&7'); do works "$input new --log log"; done
works "tape new --log /dev/stdout | cat > log"
works "tape new --log /dev/fd/4 4>&1 | cat > log"

printf '# timestamp format v2\n0.000\n40.000\n80.000\n120.000\n160.000\n' > starts
for list in $(ways "$times" times | grep -v hard) '--times - | cat > times' \
  '--times /dev/stdout | cat > times' '--times /dev/fd/5 5>&1 | cat > times'; do
  works "tape new --log log $list"
  cmp -s starts place/times || report "wrong times" "$list"
done

[ $failures = 0 ]
