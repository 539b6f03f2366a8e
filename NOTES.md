# Notes

## Open questions
- **Which flaps are "permitted"?** The spec doesn't say. Here a flap is any set of top layers, or of bottom layers, that can swing half a turn around one grid line as a stiff piece. That includes opening an earlier fold, and leaves out tucking a flap into a pocket.
- **What is a picture?** Here it's pixel art that covers a rectangle of whole squares, and the folded packet has to have exactly that outline.
- **How small is a "small grid"?** Here it's at most 64 squares, so that a set of squares is one machine word.

## Rules that must always hold
1. No fold tears the paper: squares that are joined on the sheet stay joined along the same edge.
2. No fold passes paper through paper.
3. Every square is in each folded state exactly once.
4. If I follow a picture's instructions, I see that picture, with every fragment the right way up.
5. No face of a square is given two different fragments.
6. No way of folding is missed or counted twice, so I'm told that my pictures can't be done only when that's true.
