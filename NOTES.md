# Notes

## Rules that must always hold
1. No fold tears the paper: squares that are joined on the sheet stay joined along the same edge.
2. No fold passes paper through paper.
3. Every square is in each folded state exactly once.
4. If I cut just the slits that are printed and follow a picture's instructions, nothing tears, and I see that picture, color for color, with every fragment the right way up.
5. No face of a square is given two fragments that look different.
6. No way of folding is missed or counted twice. I'm told that my pictures can't be done, or that no slits will do, only when that's true.
7. If my brief is accepted, each picture prints in the colors that its characters had where I drew it.
8. Which of two characters I type for one color never changes the folds, or whether there's a design.
9. I'm never given more slits than my pictures need within `--max-folds`, unless I'm warned.
10. No added slit cuts the sheet apart, or runs along a `keep` line.
11. If my brief has a mark and I get a sheet, the mark is on the square that I chose, just as I drew it. Unless I'm warned, only one way of holding the sheet shows it upright.
12. If my brief is accepted, the pictures that it repeats never change the sheet, or whether there's one.

## Other rules
- A flap is any set of top layers, or of bottom layers, that can swing half a turn around one grid line as a stiff piece. So creases lie only on grid lines. A fold may open an earlier one, but a flap is never tucked into a pocket. A refusal that says "however the sheet is folded" means by these folds alone.
- Paper has no thickness, so a fold can take any number of layers.
- One step folds one flap with all that must come with it, or everything on one side of the crease. Other flaps on the same crease take a step each.
- The design keeps the longest of the instructions as short as it can, and not their total. If `--max-tries` may have cost a fold, a warning says so.
- The packet is only flipped or turned after its last fold.
- Pictures share a face if they need the same pixels on it, the same way up. That goes for the mark's face too, and the back of its square is free.
- A copy is read like any other picture, so it needs a name of its own, and it fixes the colors of its characters. A picture that only matches the mark isn't a copy.
- A face that no picture needs is left blank, unless it has the mark.
- If the brief has a mark, a refusal for too many faces or for a conflict begins "with the mark", and the number of faces counts the mark's.
- For `scatter`, faces are in one patch if they're side by side on the same side of the sheet, even across a slit. A plain square counts like any other, whether or not it's white. A picture with fewer squares than the number gets a patch for each.
- A slit that would cut the sheet into pieces, or that runs along its border, is refused.
- `scatter`, slits and `keep` lines hold for every picture, even one that's above their line.
- An added slit can't run over one of the brief's, so lengthening that at both ends takes two added slits.
- Only sets of slits that may be cut count toward `--max-sheets`. Mirror images count separately.
- A refusal that says "however the sheet is slit and folded" means with up to N added slits that stay off the `keep` lines. It mentions those lines if the brief has any. But if it names a picture with as many squares as the sheet, it means any slits at all, and doesn't mention them.
- If such a picture has both the wrong shape and too much `scatter`, the refusal gives its shape.
- The warning that less cutting might do has a line of its own, after any warning about fewer folds.
- A picture's last figure on the page has no layer counts, so it's 40 mm however long the packet is.
- The same brief and options always give the same design.
- `--html` replaces an existing file, unless that's the brief. It can also name a pipe, and then waits for a reader.
- An `--html` path that can't even be looked up, such as one that's too long, counts as a page that can't be saved.
- If the text can't be written, there are no warnings. If the page can't be saved either, both get a message, and the page's comes last.
