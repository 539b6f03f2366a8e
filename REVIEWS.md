# Reviews

## 2027-01-09, at 8c1315a

**No bug found.** The built program was compared with a search, a matcher and a paper model that were written for this review.

- `count` agreed on 1,142 random sheets of up to 64 squares, with up to 30,000 stacks each. Where it found all of them, folding several flaps at once reached no more.
- `design` agreed on whether there's a design, and on the fewest folds, for about 26,000 briefs with slits, scatter, marks, and repeated, turned or symmetric fragments. Sheets of over nine squares had `--max-folds` 2 to 4. Every design was cut and folded from its printed text alone.
- `--add-slits` chose the first set that works, in the README's order, on about 3,300 small briefs with keeps and marks.
- About 13,000 briefs on sheets of up to 64 squares with random `--max-states` and `--max-tries` gave no panic or wrong design. Nor did 1,767 crowded ones with the default limits, which took at most 6 s and 2 GB.
- On 4,810 pages, the two sides, slits, captions, layer counts and finished pictures matched the text and the brief. No page was seen in a browser or printed.
- Also tried: 128 different pictures, 3,000 copies of one, squares of 256 by 256 pixels, 400 million stacks, and one, two or four cores. So were odd text and numbers in the brief, the ends of each option's range, a brief from a pipe, and `--html` naming the brief through a link, a folder, standard output or a full disk.

### For the owner to decide

The first three are gaps that NOTES.md or README.md already names.

1. **The program can print a second copy of the mark, and then the instructions can mislead.** This brief uses a logo as both the mark and a picture, and the logo looks different each way up, as the README advises:

        sheet 2x1

        mark 0,0
        .#.
        ###
        #..

        picture logo 1x1
        .#.
        ###
        #..

        picture tee 1x1
        ###
        .#.
        .#.

   The logo is printed upright on the front and again on the back, with no warning. Someone who starts "with the mark facing you and upright" from the back gets a blank square for `logo`, and the logo for `tee`. Showing the mark's own face as `logo` would also take one fold. An all-white mark gets no warning either, though it can't be seen on paper. Should either be avoided, refused or warned of?

2. **"Try --add-slits" can lead to a long wait for nothing.** Take `sheet 4x4`, `scatter 2` and any 4x4 picture. It's refused at once, with that hint. With `--add-slits 4` it ran for 6 minutes, and then named `--max-states` and `--max-sheets`, as if raising them might help. (The README has 50 minutes for 8x8.) No slit can help: a picture with as many squares as the sheet only shows on the flat sheet, in one patch. Should that be refused at once?

3. **Adding slits can put an easy picture out of reach, and not just on a long or heavily slit sheet.** One 1x1 picture on `sheet 8x8` takes 6 folds and 0.2 s. With `slit 2,0 2,4` and `slit 6,4 6,8`, it's refused "within --max-states", though the same six folds still work. `--max-states 100000000` finds a design in 10 s and 5.3 GB. The README's 2x1 picture on a 64x1 strip was still refused at 60 million, and five folds in half would show it. Is that acceptable?

4. **The lines to cut and crease may be too thin to print on a large sheet.** They shrink with the squares. Going by the page's numbers, the gray border and creases are 0.12 pt on 8x8 and 0.03 pt on 32x2, where a "thick" slit would be 0.15 pt. Around blank squares they're the only guide. It's worth a trial print.

5. **A refusal can leave out a limit that it reached.** For `sheet 2x1` and a 1x1 picture, `--add-slits 1 --max-folds 1 --max-tries 0` names only `--max-tries`, though the search also stopped at `--max-folds`. That's what the ticket for added slits asked for, but the README promises "each limit that was reached". Which should change?
