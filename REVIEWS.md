# Reviews

The owner has since settled all of the questions in these two reviews. README.md says what the program does now.

## 2027-01-09, at 8c1315a

**No bug found.** The built program was compared with a search, a matcher and a paper model that were written for this review.

- `count` agreed on 1,142 random sheets of up to 64 squares, with up to 30,000 stacks each. Where it found all of them, folding several flaps at once reached no more.
- `design` agreed on whether there's a design, and on the fewest folds, for about 26,000 briefs with slits, scatter, marks, and repeated, turned or symmetric fragments. Sheets of over nine squares had `--max-folds` 2 to 4. Every design was cut and folded from its printed text alone.
- `--add-slits` chose the first set that works, in the README's order, on about 3,300 small briefs with keeps and marks.
- About 13,000 briefs on sheets of up to 64 squares with random `--max-states` and `--max-tries` gave no panic or wrong design. Nor did 1,767 crowded ones with the default limits, which took at most 6 s and 2 GB.
- On 4,810 pages, the two sides, slits, captions, layer counts and finished pictures matched the text and the brief. No page was seen in a browser or printed.
- Also tried: 128 different pictures, 3,000 copies of one, squares of 256 by 256 pixels, 400 million stacks, and one, two or four cores. So were odd text and numbers in the brief, the ends of each option's range, a brief from a pipe, and `--html` naming the brief through a link, a folder, standard output or a full disk.

### For the owner to decide

The first three are gaps that NOTES.md or README.md already names.

1. **The program can print a second copy of the mark, and then the instructions can mislead.** This brief uses a logo as both the mark and a picture, and the logo looks different each way up, as the README advises:

        sheet 2x1

        mark 0,0
        .#.
        ###
        #..

        picture logo 1x1
        .#.
        ###
        #..

        picture tee 1x1
        ###
        .#.
        .#.

   The logo is printed upright on the front and again on the back, with no warning. Someone who starts "with the mark facing you and upright" from the back gets a blank square for `logo`, and the logo for `tee`. Showing the mark's own face as `logo` would also take one fold. An all-white mark gets no warning either, though it can't be seen on paper. Should either be avoided, refused or warned of?

2. **"Try --add-slits" can lead to a long wait for nothing.** Take `sheet 4x4`, `scatter 2` and any 4x4 picture. It's refused at once, with that hint. With `--add-slits 4` it ran for 6 minutes, and then named `--max-states` and `--max-sheets`, as if raising them might help. (The README has 50 minutes for 8x8.) No slit can help: a picture with as many squares as the sheet only shows on the flat sheet, in one patch. Should that be refused at once?

3. **Adding slits can put an easy picture out of reach, and not just on a long or heavily slit sheet.** One 1x1 picture on `sheet 8x8` takes 6 folds and 0.2 s. With `slit 2,0 2,4` and `slit 6,4 6,8`, it's refused "within --max-states", though the same six folds still work. `--max-states 100000000` finds a design in 10 s and 5.3 GB. The README's 2x1 picture on a 64x1 strip was still refused at 60 million, and five folds in half would show it. Is that acceptable?

4. **The lines to cut and crease may be too thin to print on a large sheet.** They shrink with the squares. Going by the page's numbers, the gray border and creases are 0.12 pt on 8x8 and 0.03 pt on 32x2, where a "thick" slit would be 0.15 pt. Around blank squares they're the only guide. It's worth a trial print.

5. **A refusal can leave out a limit that it reached.** For `sheet 2x1` and a 1x1 picture, `--add-slits 1 --max-folds 1 --max-tries 0` names only `--max-tries`, though the search also stopped at `--max-folds`. That's what the ticket for added slits asked for, but the README promises "each limit that was reached". Which should change?

## 2027-01-09, at be0be8c

**No bug found.** This review looked at deeper searches, more shared fragments and other builds than the one above, with a new search and paper model.

- On 301 sheets of 10 to 64 squares, many with symmetric slits, `count` agreed for every number of folds that fit in 2 million stacks, which was up to 12. On those sheets, 3,612 one-picture briefs with `scatter` agreed on the fewest folds or on the refusal. A build without AVX-512 printed the same for all of them.
- 1,178 briefs were made from a known answer: a sheet printed at random and folded up to 9 times, about half of them with a mark. None was called impossible, and each design showed its pictures when folded from its text. 86 were refused at `--max-tries`, and one at `--max-states`.
- On 931 crowded briefs, shuffling the pictures or repeating one never changed the fewest folds or whether there's a design. A `--max-states` that just covered the design's folds gave the same design, and a count that was cut short kept its earlier rows.
- 341 briefs with no mark, some with `--add-slits`, got the same text and page as at 338c6a6, before there were marks, in about the same time.
- About 1,050 briefs of animation frames, shuffled tiles and alphabets took at most 22 s and 3 GB. Memory stayed under 2.2 GB for 8 minutes of `--add-slits` on three hopeless briefs with five or six sizes of picture. A billion stacks of 7x7 took 38 s and 13.5 GB.
- Also tried: markup, emoji and Persian in names, malformed colors, a second `sheet` line, and `--html` naming a brief that's read from standard input. There was no browser to use, so the page still hasn't been seen in one, or printed.

### For the owner to decide

The five questions above are still open.

1. **An exact copy of a picture can turn a design into a refusal.** A copy needs no faces of its own, as the same instructions show it. But `six.fold` is designed in 0.15 s, and `seven.fold`, which only repeats the last picture under another name, is refused after 3 s: "gave up fitting the pictures together at --max-tries, though a design may exist".

        printf '%s\n' 'sheet 5x4' 'slit 4,1 4,3' 'slit 3,2 3,4' 'mark 4,1' '...' '.##' '##.' \
          '' 'picture a 2x4' '#.#.#.' '#...##' '##...#' '.###..' '##.##.' '##..#.' \
            '....##' '....##' '#..##.' '.....#' '......' '#.....' \
          '' 'picture b 4x3' '.##....#..##' '..#....####.' '#.##....###.' '.#..##....#.' '.####.....##' \
            '..###.#..#.#' '....#..##.#.' '....##..#.##' '#....##.##.#' \
          '' 'picture c 2x4' '###...' '......' '###..#' '......' '......' '..#..#' \
            '######' '#..#..' '..#..#' '.##...' '##....' '.....#' \
          '' 'picture d 4x2' '...###......' '...#........' '..#..#..#..#' '###.##...###' '#..##....#..' \
            '..#.....#..#' \
          '' 'picture e 4x3' '#.....#.....' '....##..#.##' '...##.#####.' '#..#..#.....' '..#.....#.##' \
            '###...#####.' '.##.###..###' '##.##.###...' '..#..#.#####' \
          '' 'picture f 1x1' '#.#' '#..' '##.' > six.fold
        { cat six.fold; printf '%s\n' '' 'picture copy 1x1' '#.#' '#..' '##.'; } > seven.fold

   The message is true, and `--max-tries 2000000000` finds a design in 5 s. It's also rare. Six of the briefs with a known answer did it, and a hunt through about 33,000 small random briefs found no more. Should a copy cost nothing?

2. **A mistyped `--html` folder is only noticed after the search, and then the design is lost.** With the garden's slit removed, `--add-slits 2 --html nodir/p.html` finds its design, says "no such file or folder", and prints no text. That costs under a second there, but the README has searches that take many minutes. Should the path be checked first, or the text be printed anyway?

3. **`--max-states` is far from "about" when it's small.** On `sheet 32x2` with `slit X,0 X,1` for each X from 1 to 31, `count --max-states 20000` goes through 611,075 stacks. It does no harm at the default, but lowering the limit may save less time than the README suggests. Should the README say by how much it can go over?
