#!/bin/sh
# Runs a designer's heavy briefs through the built program, $PROGRAM, in an empty folder. The
# checksums are of all that the program printed before its search was made fast.
set -eu

# Prints twelve pictures of random pixels. About `plain` in 100 of their fragments are all white.
pictures() {
  awk -v plain="$1" -v side="$2" -v sizes="$3" '
    function below(n) { seed = seed * 16807 % 2147483647; return seed % n }
    BEGIN {
      seed = 1
      print "scatter 4"
      for (i = 1; i <= split(sizes, size, " "); i++) {
        print "\npicture p" i, size[i]
        split(size[i], squares, "x")
        for (y = 0; y < squares[2] * side; y++) {
          row = ""
          for (x = 0; x < squares[1] * side; x++) {
            if (x % side == 0 && y % side == 0) is_plain[x / side] = below(100) < plain
            row = row (is_plain[int(x / side)] || below(2) ? "." : "#")
          }
          print row
        }
      }
    }'
}

# Runs a command on the brief that's on standard input.
check() {
  name=$1 expected=$2
  shift 2
  cat > "$name.fold"
  found=$({ "$PROGRAM" "$@" "$name.fold" 2>&1 || echo "exit code $?"; } | cksum | cut -d ' ' -f 1)
  [ "$found" = "$expected" ] || { echo "$name: expected $expected, but got $found"; exit 1; }
}

six='sheet 6x6\nslit 2,0 2,3\nslit 4,3 4,6\n'
eight='sheet 8x8\nslit 2,4 6,4\n'
small='3x2 3x3 2x2 2x3 2x4 2x2 3x2 2x2 2x3 3x3 2x2 2x2'
large='3x2 2x3 3x4 2x2 4x4 2x2 4x2 4x4 3x3 3x4 2x2 2x3'

{ printf "$six"; pictures 0 8 "$small"; } | check distinct6 3966554843 design
{ printf "$six"; pictures 25 12 "$small"; } | check plain6 357324172 design
{ printf "$eight"; pictures 0 16 "$large"; } | check distinct8 2363503849 design
{ printf "$eight"; pictures 25 12 "$large"; } | check plain8 3205446271 design
printf 'sheet 4x4\nslit 1,0 1,2\nslit 3,2 3,4\n' | check slit4 2696818351 count
printf 'sheet 5x5\nslit 1,2 4,2\n' | check slit5 3642450591 count
printf 'sheet 6x6\n' | check uncut6 1293815754 count
printf 'sheet 8x8\n' | check uncut8 3913999753 count
