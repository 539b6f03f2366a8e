#!/bin/sh
# Runs a hopeless brief through the built program, $PROGRAM, in an empty folder, and checks that
# memory doesn't pile up from set to set. The argument is the side of the sheet, which is 8 by
# default. It needs Linux, and takes most of an hour.
set -eu

side=${1:-8}

# The first picture has one square fewer than the sheet, so it isn't refused without a search.
{
  printf 'sheet %sx%s\nscatter 4\n' "$side" "$side"
  for size in "$((side + 1))x$((side - 1))" 3x3 2x2; do
    printf '\npicture p%s %s\n' "$size" "$size"
    for _ in $(seq "${size#*x}"); do printf "%${size%x*}s\n" '' | tr ' ' '#'; done
  done
} > in

start=$(date +%s) peak=0
"$PROGRAM" design in --add-slits 4 > out 2> err &
while kb=$(awk '/VmHWM/ { print $2 }' "/proc/$!/status" 2> /dev/null) && [ -n "$kb" ]; do
  peak=$((kb / 1024))
  sleep 1
done

echo "$(($(date +%s) - start)) s, $peak MB"
grep -q 'within --max-states and --max-sheets$' err

# The heaviest set takes about 1,600 MB by itself. When memory piled up, this passed 14,000.
[ "$peak" -lt 4000 ]
