# Fold to the Picture

`foldpic` designs a sheet of paper, printed on both sides, that shows different pictures depending on how it's folded. It's for a designer who wants a giveaway, such as a card or a flyer. You give it a grid of squares, any slits and some pixel art. It searches the ways to fold the sheet, puts a fragment of each picture on the right squares, and prints both sides with instructions for each picture.

It's proved that a permitted fold never tears the paper or passes it through itself, and every design is folded on a model of paper before it's printed. That a design is found whenever there is one is only tested. [The last section](#whats-proved-checked-and-tested) has the details.

## An example

You describe what you want in a text file, called a *brief*. This one is [examples/tiny.fold](examples/tiny.fold). It asks for a sheet of 2 by 2 squares with one slit, which folds into a red arrow of two squares, or a black T of one.

    sheet 2x2
    slit 0,1 1,1
    color r #e63946

    picture arrow 2x1
      ....r.
      rrrrrr
      ....r.

    picture tee 1x1
      ###
      .#.
      .#.

From the top of this project, build the program and run it:

    stet build -o tmp/foldpic
    tmp/foldpic design examples/tiny.fold

It prints the two sides of the sheet, and then how to fold each picture:

    Front (cut along ═ and ║)
    +---+---+
    |.#.|.r.|
    |.#.|rrr|
    |###|.r.|
    +═══+---+
    |   |.r.|
    |   |.r.|
    |   |.r.|
    +---+---+

    Back (flip the sheet from left to right)
    +---+---+
    |   |   |
    |   |   |
    |   |   |
    +---+---+
    |   |   |
    |   |   |
    |   |   |
    +---+---+

    Start each picture from the flat sheet, with the front facing you and upright.
    Each diagram shows the packet just before a fold, with a line for the crease.
    Its numbers say how many layers of each square to take: the nearest layers
    for a fold toward you, and the farthest for a fold away from you.

    arrow (1 fold)
      1. Fold away from you, from left to right.
           1 | .
           1 | .
      Give it a quarter turn clockwise. Done.

    tee (2 folds)
      1. Fold away from you, from top to bottom.
           1 1
           ---
           . .
      2. Fold toward you, from left to right.
           2 | .
      Done.

To make a real sheet, add `--html`, which also saves a page in color, with illustrated steps. Open the page in a browser and print it on both sides, flipping on the long edge. Then cut out the sheet, and cut along its slits. The garden is a larger example to try:

    tmp/foldpic design examples/garden.fold --html tmp/garden.html

The other command, `count`, says how many different *stacks* a sheet folds into. A stack is one way for the sheet to lie folded.

    tmp/foldpic count examples/garden.fold

## The brief

This brief has every kind of line:

    # The sheet comes first: columns x rows, up to 64 squares.
    sheet 4x2

    # A cut between two corners of squares. The top left corner is 0,0.
    slit 1,1 3,1

    # No cut may run along this line. It can still be crossed, or folded on.
    keep 2,0 2,2

    # Print each picture in at least 2 separate patches, to hide it until it's folded.
    scatter 2

    # A pixel is one character. A period starts out white, and # black.
    color r #e63946

    # A name, a size in squares, and then rows of pixels up to a blank line.
    picture arrow 2x1
      ....r.
      rrrrrr
      ....r.

    # A mark of your own, on the front of the square with this top left corner.
    mark 1,0
      .#.
      ###
      #..

Slits, keeps, scatter, colors and the mark are optional. A picture covers a rectangle of whole squares, and the folded packet has to have exactly that outline. A square can have any number of pixels (here 3 by 3), as long as all the pictures and the mark agree.

A `keep` is written like a slit, but it may span the sheet, and two may overlap. If a `keep` and a slit share an edge, the later line is refused.

A `mark` shows how to hold the sheet once it's cut out. A brief can have one, anywhere below its `sheet` line, and its pixels fill one square. It's printed there upright, and the instructions then start "with the mark facing you and upright". So draw one that looks different whichever way it's turned. It isn't a picture: it gets no instructions, and doesn't change what `count` says. A picture only uses its face if it needs just the same pixels there, so a mark can cost a fold or a slit, or leave no design.

A sheet can be held in eight ways: four turns, on either side. If any but the intended one shows a square that looks just like the upright mark, you still get the design, and the last warning says to draw a different mark. That happens if the mark looks the same when it's turned, or if a picture puts the same pixels on the back, or turned on the front. A second upright copy on the front is harmless.

A picture with the size and colors of an earlier one, pixel for pixel and the same way up, is a *copy*. It gets that picture's instructions, under its own name and in its own place. The sheet, the slits, and any warning or reason for finding no design are those of the brief without it.

A character's color is fixed by its first `color` line, or by the first picture or mark that uses it. So to give `.` or `#` a color, put the line above that. A later line that gives a character a different color is refused, and so is a second `scatter` line with a different number. Repeating one changes nothing, and `#F00` is the same color as `#ff0000`.

Characters of one color are the same pixel. The text shows them all as the first that the pictures or the mark use, reading the brief from the top, and each row from the left.

## The printed page

On the page's two sides, the border and creases are at least 0.5 pt wide, whatever the size of the sheet. Slits are at least 1.5 pt wide, in dashes of 4 pt or more, on a white line that shows on black.

The page's layer counts print at 7 pt or more. A figure is 40 mm along its longer side, and grows as far as its counts need, up to 170 mm. A packet that's 22 or more squares long is too long even for that, so it's drawn at 170 mm with smaller counts, which are 6.7 pt at 22 squares and 2.4 pt at 64.

## Letting it choose the slits

`design --add-slits N` may add up to N slits to those in the brief, where N is from 1 to 4. Without its own slits, the garden gets one:

    grep -v '^slit' examples/garden.fold > tmp/uncut.fold
    tmp/foldpic design tmp/uncut.fold --add-slits 2

The answer begins with these lines:

    Added slits
    slit 0,1 3,1

The rest is just what you'd get with those lines pasted after the brief's slits. If none was needed, there's no heading.

An added slit runs straight along one inner grid line, cuts only edges that are still joined, and never runs along a `keep`. It may reach the border, cross or touch another slit, or lengthen one of the brief's, as long as the sheet stays in one piece. Two added slits never meet end to end on one line.

Sets of slits are tried with the fewest slits first, starting with none, then by least total length, and then by their numbers as they're printed. The first set that has a design wins. `scatter` and the limits on folds, states and tries apply to each set afresh, so a lower `--max-folds` can buy shorter instructions with more cutting. If an earlier set was refused at `--max-states` or `--max-tries`, a warning says that less cutting might do.

If no set works, the refusal names the limit that each set's own refusal would name, and `--max-sheets` if a set was left untried. That may not be every limit that was reached. For a 1x1 picture on a 2x1 sheet, `--add-slits 1 --max-folds 1 --max-tries 0` names only `--max-tries`, though the search also stopped at `--max-folds`.

The garden takes under a second, but a hopeless brief gets a whole search for every set. With the default limits on four cores, that took about **4 minutes on 4x4** (1 GB) and **50 minutes on 8x8** (2.2 GB), as measured by slow/hopeless.sh. Pictures that use up `--max-tries` on many sets take longer. To get an answer sooner, lower `--max-folds`, `--max-states` or `--max-sheets`.

## Limits

| Option | Default | What it limits |
|-|-|-|
| `--max-folds N` | none | The most folds for one picture |
| `--max-states N` | 20000000 | About how many stacks to search |
| `--max-tries N` | 200000000 | How hard to try fitting the pictures together before allowing one more fold |
| `--max-sheets N` | 2000 | How many sets of slits `--add-slits` tries, counting the empty one |

The search tries every way to make one fold, then two, and so on. So a tiny picture on a long or heavily slit sheet can be out of its reach, such as a 2x1 picture on a 64x1 strip. Even two slits can put a small picture beyond the default `--max-states`. A 1x1 picture is refused on an 8x8 sheet with `slit 2,0 2,4` and `slit 6,4 6,8`, though the uncut sheet's six folds would work.

The stacks are only counted between batches, so the search can pass a small `--max-states` by far. On a 64x1 sheet, `count` with `--max-states 20000` goes through 712,995 stacks.

A picture with as many squares as the sheet only shows on the flat sheet, in one patch. If it isn't the sheet's shape, either way up, or `scatter` asks two or more patches of it, it's refused at once, whatever the options. Only a refusal for too many faces comes before that.

## Exit codes

The exit code is 0 on success. It's 1 if no design was found, and the message says whether there is none or a limit was reached. It's 2 for bad input, and 3 if the output can't be written. If it's the page that can't be saved, you still get the text and any warnings first. Running out of memory stops the program with a message and exit code 102.

## How it works

src/main.stet is the command, and src/messages.stet words its refusals and warnings. src/design.stet sets a brief's copies aside, refuses what no search could solve (src/obstacles.stet), and then searches one fold deeper at a time.

To store a stack, the search packs which faces touch into a few words (src/contacts.stet). That's 8 bytes for a 4x4 sheet, gives each square's location, facing and layer, and is the same however the packet is held. A stack is folded with a byte for each square, so that one vector instruction covers the sheet (src/moves.stet).

Mirroring a stack, or swapping its mountain and valley folds, gives another. So the search keeps one stack for each family of up to 16 (src/symmetry.stet, src/orbits.stet). src/order.stet then puts all of the stacks in one fixed order, which decides where `--max-states` cuts the search short, and which design is preferred.

After each further fold, src/surfaces.stet finds what the new stacks show, and src/matching.stet looks for a way to show every picture with no conflict, among the placements that don't print over the mark (src/catalog.stet). The instructions are worked out on stacks that pack each square's location, layer and facing into an integer (src/spot.stet, src/flaps.stet).

For `--add-slits`, src/slit_sets.stet makes one set of slits at a time, and src/slitting.stet does all of that again for each.

These times were measured on four cores with AVX-512. With only AVX2, the program takes up to twice the CPU time.

| Command | Sheet | Stacks | Time | Memory |
|-|-|-|-|-|
| `design`, 12 pictures | 6x6, two slits | 4 million | 0.15 to 0.3 s | 0.16 GB |
| `design`, 12 pictures | 8x8, one slit | the first 20 million | 0.8 s | 0.50 GB |
| `count` | 4x4, two slits | all 3,711,521 | 0.2 s | 0.07 GB |
| `count` | 16x1 | the first 20 million | 1.2 s | 0.47 GB |
| `count` | 6x6 | the first 20 million | 0.3 s | 0.23 GB |
| `count` | 6x6 | all 79,530,333 | 1.4 s | 0.51 GB |
| `count` | 8x8 | the first 20 million | 0.16 s | 0.19 GB |
| `count` | 8x8, uneven slits | the first 20 million | 1.9 s | 1.6 GB |

To run heavy briefs like these, and compare what they print with what the program printed before its search was made fast:

    mkdir -p tmp/heavy && cd tmp/heavy && PROGRAM=../foldpic ../../slow/heavy.sh

## What's proved, checked and tested

A stack is *real* if it isn't torn, no paper passes through paper, and it has each square exactly once. src/rules.stet says that exactly, and which folds are permitted. The claims are beside the code, and the longer proofs are in src/proofs/. A module's tests are beside it too, and src/command/ tests the whole command, with a file for each feature. To check it all, run:

    stet prove --thorough
    stet test --thorough --scripts

Three gaps apply to everything that's proved or checked below:

- **Reading the brief and printing the answer are only tested.** The proofs and checks start from the sheet, colors, pictures and mark as they were read. They end before the text, the page or any message is written.
- **It's only tested that the uncut sheet has every square joined to its neighbors.** "Not torn" means that those joins hold, except where they're slit.
- **It isn't proved that a design is found if there is one, or that it has the fewest folds or slits.** Nor is it proved that the program finishes without crashing.

In the next three lists, the first paragraph of each item is proved. A second paragraph says where that proof stops.

### Proved about the sheet and its design

- The flat sheet is real, and a permitted fold leaves a real stack real.

- A slit cuts just the edges that it runs along, and leaves the sheet in one piece. A `keep` protects just the edges that it runs along, and those are never cut.

  It's only tested that no good slit or `keep` is refused.

- No design is returned unless it has passed the check on a model of paper, which is [made on every run](#checked-on-every-run).

  It's only tested that designs do pass that check. One that didn't would stop the program.

- The paper model (src/paper.stet) stays real after every step. It refuses a step only if the flap isn't there or would tear. A step never crashes on a packet of up to 64 squares each way.

  It's only tested that the model tells whether the flap is there, takes the steps in turn, and flips or turns the finished packet correctly. The same goes for seeing the packet's pixels and counting its patches.

- Once a face has been given a fragment, it can't be given a different one.

  Drawing the two sides from those fragments is only tested, though the check on every run covers it too.

- Once a character's color is fixed, it never changes. A color is refused just if the character already has a different one. A character draws a pixel of its own color, and characters of one color draw the same pixel.

  It's only tested that `.` starts out white and `#` black, and that two spellings are one color. It's also only tested which character stands for a color, and that the choice never changes the folds.

- A copy gets the same steps as its picture, and no copy is among the pictures that are fitted together.

  It's only tested, on random briefs, that everything else is the same as for the brief without the copy.

- No search starts once a picture has been found to fill the sheet without fitting it flat, and that refusal names the first such picture.

  It's only tested that the right pictures are found, and that no slits and folds could show them. That's compared with brute force over all slits, on sheets of up to six squares.

- A refusal for a missing outline or a conflict carries the search's own reason for stopping. Running out of tries is never called a conflict.

  It's only tested that the search and the matcher were right, and that the faces which the pictures need are counted correctly.

- Once a design is found, the program goes on to print, even if the page can't be saved.

  The text, the warnings, the message and the exit code that follow are only tested.

### Proved about `--add-slits N`

- It adds at most N slits, and none runs along a `keep` or cuts the sheet apart. The design has passed the check on the paper model, on the brief's sheet with just those slits added.

- Each set of slits is tried with your pictures and limits. The program stops at the first design, and tries at most `--max-sheets` sets.

  It's only tested that it goes through all of the allowed sets, in the right order.

- Unless it warns that less cutting might do, each earlier set was searched until it ran out of stacks or reached `--max-folds`. It concludes that no slits will do only if the sets ran out, and each search ran out of stacks.

  It's only tested that each search was right, and that the right limits are named. The refusals that come before any search are covered in the list above.

### Proved about the inside of the search

A stack's *contacts* say which faces touch (src/contacts_meaning.stet), and its *key* is those contacts packed into a few words. Each piece below is proved by itself, and handing stacks and keys from one to the next is only tested.

- Each fold that the search makes from a real stack is a permitted one, and has just the contacts that paper would.

  It's only tested that the search makes *all* the folds that it should.

- A key reads back as the contacts that were packed into it. Those give each square's pile, location and facing.

  Working out the packet's outline, and which faces it shows, is only tested.

- A real stack's mirror images are real, and the search picks the same one to stand for them all. So the key that it makes for a fold reads back as a real stack.

  This relies on the check of the sheet's symmetries, which is made on every run.

- If the table of keys is in good order, one lookup finds a key just if it's there, and adds it if not. Growing the table loses no key.

  The loop that fills the table is only tested, and so is passing keys between cores.

- In the stacks that the instructions are worked out on, a square's location, layer and facing come out of their packed integer as they went in.

  Folding those stacks is only tested, though the check on every run covers it too.

### Checked on every run

- Before a design is printed, its steps are followed on a model of paper that shares none of the search's folding code. The packet has to end up showing its picture, pixel for pixel, on faces that are as scattered as the brief asks. Any mark has to be on its square of the front, pixel for pixel.
- Before the search begins, it checks the sheet's symmetries, which are the ways to mirror or turn it. Each has to take joined squares to joined squares, and any two have to make the third that the search expects.

### Only tested

- No stack is missed or counted twice. The counts for each number of folds are compared with brute force on the paper model, on sheets of up to six squares, and with the published counts for strips of stamps. On sheets of up to 64 squares, the folds are compared with plain ones.
- A design is found if there is one, and its longest instructions have as few folds as they can. That's compared with brute force too, on the same small sheets, with and without a mark.
- The sets of slits, and their order, are compared with brute force over every way to cut the edges. That's on sheets of up to ten squares, and on larger ones where keeps leave eight edges free. The set that's chosen is compared with brute force on a 3x2 sheet, and the answer with the one for a brief that has the slits pasted in.
- The order of the stacks, where `--max-states` cuts a layer short, the pictures' placements and the matcher's choices are each compared with a plain version that takes one at a time.
- The mark is read from the brief as it was drawn, and a bad one is refused. It gets from the checked design to the text, the page and its figures. A brief with no mark keeps its design, going by the tests' exact outputs and checksums.
- The mark gets its warning just if it could mislead. That's compared with holding the printed text's two sides in all eight ways, on the paper model.
- The text and the page say what the design does. Two tests fold the pictures from the printed text alone, one of them after cutting the added slits. Another measures the page's drawings, flips the back on the long edge, cuts the slits and follows the figures.
- The layer counts are large enough and inside their squares, and each figure fits its own box and the page's width. The border, creases and slits are wide enough, and none is clipped. That's measured for every size of sheet. The page's tests take the style sheet's centering and its rows of figures on trust, as the page hasn't been tried in a browser or on a printer.
