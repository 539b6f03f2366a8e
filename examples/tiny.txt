Front (cut along ═ and ║)
+---+---+
|.#.|.r.|
|.#.|rrr|
|###|.r.|
+═══+---+
|   |.r.|
|   |.r.|
|   |.r.|
+---+---+

Back (flip the sheet from left to right)
+---+---+
|   |   |
|   |   |
|   |   |
+---+---+
|   |   |
|   |   |
|   |   |
+---+---+

Start each picture from the flat sheet, with the front facing you and upright.
Each diagram shows the packet just before a fold, with a line for the crease.
Its numbers say how many layers of each square to take: the nearest layers
for a fold toward you, and the farthest for a fold away from you.

arrow (1 fold)
  1. Fold away from you, from left to right.
       1 | .
       1 | .
  Give it a quarter turn clockwise. Done.

tee (2 folds)
  1. Fold away from you, from top to bottom.
       1 1
       ---
       . .
  2. Fold toward you, from left to right.
       2 | .
  Done.
