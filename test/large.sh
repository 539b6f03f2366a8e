#!/bin/sh
# Runs the built program on the largest sheet, where it has to search millions of stacks.
set -eu

# One square takes six folds, and over two million stacks take five or fewer.
printf 'sheet 8x8\n\npicture dot 1x1\n#.\n..\n' > in
"$PROGRAM" count in --max-folds 5 > out
grep -qx 'total  2,174,817' out

"$PROGRAM" design in --max-states 3000000 --html page.html > out
grep -qx 'dot (6 folds)' out
grep -q '<h2>dot</h2>' page.html

# The work is shared among threads, but the result is always the same.
"$PROGRAM" design in --max-states 3000000 > again
cmp out again

# The checksums are of what the program printed before its search was made fast. With these slits
# the sheet has hardly any symmetry, so the limit cuts a layer short long before all of its orbits
# have been found.
[ "$(cksum < out)" = '559505420 2418' ]
printf 'sheet 8x8\nslit 1,0 1,5\nslit 3,2 7,2\nslit 5,4 5,8\n' > in
printf '\npicture a 4x2\n#.#.\n##..\n\npicture b 3x3\n#.#\n.#.\n..#\n' >> in
"$PROGRAM" count in --max-states 1500000 > out
grep -qx 'total  1,717,721' out
"$PROGRAM" design in --max-states 1500000 > out
[ "$(cksum < out)" = '1186879676 2327' ]

# A mark can have a face that a picture would have taken.
[ "$(sed -n 3p out | cut -c 2)" != ' ' ]
printf '\ncolor m #f0f\nmark 0,0\nm\n' >> in
"$PROGRAM" design in --max-states 1500000 > out
[ "$(sed -n 3p out | cut -c 2)" = m ]
grep -q 'with the mark facing you' out

# The longest strips have the largest x and y that a spot can hold.
for size in 64x1 1x64; do
  printf 'sheet %s\n\npicture bar 8x1\n#.##...#\n' "$size" > in
  "$PROGRAM" design in > out
  grep -qx 'bar (3 folds)' out
done

# These are README.md's examples of what --max-states does.
echo 'sheet 64x1' > in
"$PROGRAM" count in --max-states 20000 > out
grep -qx 'total  712,995' out

printf 'sheet 8x8\nslit 2,0 2,4\nslit 6,4 6,8\n\npicture dot 1x1\n#\n' > in
code=0
"$PROGRAM" design in > out 2> err || code=$?
[ "$code" = 1 ]
grep -q 'within --max-states$' err

# There are billions of sets of four slits, and each that's tried gets a search of its own.
printf 'sheet 8x8\n\npicture dot 1x1\n#\n' > in
code=0
"$PROGRAM" design in --add-slits 4 --max-folds 2 > out 2> err || code=$?
[ "$code" = 1 ]
[ ! -s out ]
grep -q 'within --max-folds and --max-sheets$' err

# No slits can scatter a picture that fills the sheet, so none are tried.
printf 'sheet 8x8\nscatter 2\n\npicture all 8x8\n' > in
for _ in $(seq 8); do echo '#..#.##.'; done >> in
code=0
timeout 20 "$PROGRAM" design in --add-slits 4 > out 2> err || code=$?
[ "$code" = 1 ]
grep -q '^foldpic: all .* however the sheet is slit and folded$' err

# The last picture only repeats the one above it, so it mustn't use up --max-tries.
tr / '\n' > in << 'END'
sheet 5x4/slit 4,1 4,3/slit 3,2 3,4/mark 4,1/.../.##/##./
picture a 2x4/#.#.#./#...##/##...#/.###../##.##./##..#./....##/....##/#..##./.....#/....../#...../
picture b 4x3/.##....#..##/..#....####./#.##....###./.#..##....#./.####.....##/..###.#..#.#/....#..##.#./....##..#.##/#....##.##.#/
picture c 2x4/###.../....../###..#/....../....../..#..#/######/#..#../..#..#/.##.../##..../.....#/
picture d 4x2/...###....../...#......../..#..#..#..#/###.##...###/#..##....#../..#.....#..#/
picture e 4x3/#.....#...../....##..#.##/...##.#####./#..#..#...../..#.....#.##/###...#####./.##.###..###/##.##.###.../..#..#.#####/
picture f 1x1/#.#/#../##./
picture copy 1x1/#.#/#../##.
END
"$PROGRAM" design in > out 2> err
[ "$(cksum < out)" = '3907891705 3684' ]
grep -q 'the mark is upright in more than one way' err
