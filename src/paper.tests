import ./recipe { Direction, Swing }
import ./samples { drawing, slit, uncut }

fn step(toward: Direction, swing: Swing, line: Int, layers: Str) -> Step {
  Step { toward, swing, line, layers: drawing(layers).map(digit => Int(digit - '0')) }
}

fn Paper.squares(self) -> Text { "{@piles.cells.map(pile => pile.map(leaf => leaf.square))}" }

test "a flap lands in front or behind, with its layers reversed" {
  strip = Paper.flat(uncut(3, 1))
  expect strip.folded(step(:right, :backward, 1, "100")).squares() == "[[0, 1], [2]]"
  once = strip.folded(step(:right, :forward, 1, "100"))
  expect once.squares() == "[[1, 0], [2]]"
  expect once.folded(step(:right, :forward, 1, "20")).squares() == "[[2, 0, 1]]"
  expect once.turned_over().squares() == "[[2], [0, 1]]"
}

test "a fold can be opened again" {
  flat = Paper.flat(uncut(2, 2))
  closed = flat.folded(step(:up, :forward, 1, "00/11"))
  expect closed.folded(step(:down, :forward, 1, "11")) == flat
}

test "a fold that tears the paper is refused, unless a slit frees the flap" {
  var sheet = uncut(2, 2)
  corner = step(:right, :forward, 1, "10/00")
  expect Paper.flat(sheet).folded(corner) fails :torn
  sheet.cut(slit(0, 1, 1, 1))
  expect Paper.flat(sheet).folded(corner).squares() == "[[], [1, 0], [2], [3]]"
}

test "a top layer can't leave the crease that holds it" {
  once = Paper.flat(uncut(3, 1)).folded(step(:right, :forward, 1, "100"))
  expect once.folded(step(:right, :forward, 1, "10")) fails :torn
}

test "a flap has to exist, on its own side of the crease" {
  layers = each("200", "110", "10", "100/100")
  expect Paper.flat(uncut(3, 1)).folded(step(:right, :forward, 1, layers)) fails :no_such_flap
}

test "what's seen follows the paper as it's folded, flipped and turned" {
  pages = Pages { front: drawing("ab/cd/ef/gh"), back: drawing("AB/CD/EF/GH") }
  (swing, turns_over, turns, expected) = each(
    (Swing.forward, false, 0, "DC/BA"),
    (Swing.forward, true, 0, "EF/GH"),
    (Swing.backward, false, 1, "ge/hf"),
    (Swing.backward, true, 0, "dc/ba"),
  )

  recipe = Recipe { steps: [step(:down, swing, 1, "1/0")], turns_over, turns }
  seen = Paper.following(uncut(1, 2), recipe).seen(pages) else panic("there's no gap")
  expect seen.cells == [drawing(expected)]
}

test "faces are in one patch if they're side by side on one side of the sheet, even across a slit" {
  var sheet = uncut(3, 2)
  sheet.cut(slit(0, 1, 1, 1))
  (steps, patches) = each<(List<Step>, Int)>(
    ([], 1),
    ([step(:right, :backward, 1, "100/000")], 1),
    ([step(:right, :forward, 1, "100/000")], 2),
    ([step(:right, :forward, 1, "100/100")], 2),
    ([step(:left, :forward, 2, "001/001"), step(:right, :forward, 1, "10/00")], 3),
  )

  expect Paper.following(sheet, Recipe { steps }).patch_count() == patches
}

test "a crease has to be on the packet" {
  flat = Paper.flat(uncut(2, 1))
  expect flat.folded(step(:right, :forward, 2, "11")).squares() == "[[1], [0]]"
  expect flat.folded(step(:right, :forward, each(3, Int.max_value()), "11")) fails :no_such_flap
}
