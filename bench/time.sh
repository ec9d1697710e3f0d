#!/bin/bash
# bench/time.sh PROGRAM FOLDER
#
# Times PROGRAM on four reels of 5 GB each, which it makes in FOLDER if they aren't there.
set -eu
program=$1 folder=$2

# Takes the reel's name, and then the options for it.
time_reel() {
  name=$1
  shift
  sync

  TIMEFORMAT="$name, file to file: %R s"
  time "$program" "$@" "$folder/$name" "$folder/out" --log /dev/null
  rm "$folder/out"

  TIMEFORMAT="$name, through pipes: %R s"
  time cat "$folder/$name" | "$program" "$@" - - --log /dev/null | cat > /dev/null

  TIMEFORMAT="$name, file to /dev/null: %R s"
  time "$program" "$@" "$folder/$name" /dev/null --log /dev/null
}

[ -x "$folder/reel" ] || stet build "$(dirname "$0")/reel.stet" -o "$folder/reel"
for load in "720 576 12000" "1920 1080 2500"; do
  read -r width height frames <<< "$load"
  size=${width}x$height
  [ -f "$folder/$size" ] || "$folder/reel" "$width" "$height" "$frames" > "$folder/$size"
  time_reel "$size" --size "$size"

  # In 4:2:0, two thirds of the frames make as many bytes.
  [ -f "$folder/$size.y4m" ] ||
    "$folder/reel" "$width" "$height" $((frames * 2 / 3)) color > "$folder/$size.y4m"
  time_reel "$size.y4m"
done
