#!/bin/bash
# bench/time.sh PROGRAM FOLDER
#
# Times PROGRAM on two reels of 5 GB each, which it makes in FOLDER if they aren't there.
set -eu
program=$1 folder=$2

[ -x "$folder/reel" ] || stet build "$(dirname "$0")/reel.stet" -o "$folder/reel"
for load in "720 576 12000" "1920 1080 2500"; do
  read -r width height frames <<< "$load"
  size=${width}x$height
  [ -f "$folder/$size" ] || "$folder/reel" "$width" "$height" "$frames" > "$folder/$size"
  sync

  TIMEFORMAT="$size, file to file: %R s"
  time "$program" --size "$size" "$folder/$size" "$folder/out" --log /dev/null
  rm "$folder/out"

  TIMEFORMAT="$size, through pipes: %R s"
  time cat "$folder/$size" | "$program" --size "$size" - - --log /dev/null | cat > /dev/null

  TIMEFORMAT="$size, file to /dev/null: %R s"
  time "$program" --size "$size" "$folder/$size" /dev/null --log /dev/null
done
