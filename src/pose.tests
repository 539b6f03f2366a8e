import random
import ./artwork { Artwork }
import ./faces { Faces }
import ./flaps { folds_of }
import ./grid { Grid }
import ./paper { Paper }
import ./recipe { Recipe, Step }
import ./samples { random_sheet }

test "fragments that are printed as a pose says are seen upright on paper" (seed: u64) {
  var rng = random.new(seed), steps = List<Step>()
  sheet = random_sheet(edit rng, 16)
  var stack = Stack.flat(sheet)
  for _ in 0..6 {
    for pose in poses {
      paper =
        Paper.following(sheet, Recipe { steps, turns_over: pose.turns_over, turns: pose.turns })
      (width, height) = (paper.piles.width, paper.piles.height)
      is_solid = paper.piles.cells.all(pile => not pile.is_empty())
      expect pose.has_outline(stack, width, height) == is_solid
      if not is_solid { continue }

      var artwork = Artwork(), faces = Faces {}
      picture = Grid.filled_by(width, height, (x, y) => {
        fragment = Grid.filled_by(2, 2, (i, j) => u8(4 * (y * width + x) + 2 * j + i))
        (face, turns) = pose.showing(stack, x, y)
        expect artwork.assign(face, fragment.turned(turns))
        faces.add(Faces.of(face))
        fragment
      })

      expect paper.seen(artwork.pages(sheet, 2)) == picture
      expect paper.patch_count() == sheet.patch_count(faces.fronts) + sheet.patch_count(faces.backs)
    }

    fold = rng.choice(folds_of(sheet, stack)) else panic("a fold can always be opened")
    steps.push(stack.step(fold))
    stack = stack.folded(fold)
  }
}
