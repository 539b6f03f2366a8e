import random
import ./paper { Leaf, Paper }
import ./samples { random_sheet, slit, uncut }
import ./sheet { has }
import ./spot { Facing, Spot }

fn spots_of(paper: Paper) -> List<(Int, Spot)> {
  var spots = List<(Int, Spot)>()
  for i, pile in paper.piles.cells {
    for layer, leaf in pile {
      (first, last) = (leaf.corners.at(0, 0), leaf.corners.at(1, 1))
      facing = Facing { mirrors_x: first.x > last.x, mirrors_y: first.y > last.y }
      spots.push((leaf.square, Spot(i % paper.piles.width, i / paper.piles.width, layer, facing)))
    }
  }

  spots.sorted_by(((square, _)) => square)
}

// The pairs of squares that are joined on the sheet.
fn joins_of(sheet: Sheet) -> List<(Int, Int)> {
  var joins = List<(Int, Int)>()
  for square in 0..sheet.size() {
    if has(sheet.hinges.east, square) { joins.push((square, square + 1)) }
    if has(sheet.hinges.south, square) { joins.push((square, square + sheet.columns)) }
  }

  joins
}

// Seen end on, the leaves that meet at an edge stand around it like spokes, and each hinge joins
// two of them. Paper passes through paper just when two such pairs interleave.
fn crosses_itself(sheet: Sheet, stack: Stack) -> Bool {
  var pairs = Map<(Int, Int), List<(Int, Int)>>()
  for (a, b) in joins_of(sheet) {
    (first, second) = (stack.spots[a], stack.spots[b])

    // The middle of the hinge, in half squares.
    var x = 2 * first.x() + 1, y = 2 * first.y() + 1
    if a / sheet.columns == b / sheet.columns {
      x += if first.facing().mirrors_x { -1 } else { 1 }
    } else {
      y += if first.facing().mirrors_y { -1 } else { 1 }
    }

    spokes = [first, second]
      .map(spot => {
        is_before = 2 * spot.x() + 1 < x or 2 * spot.y() + 1 < y
        if is_before { Int(spot.layer()) } else { 2 * max_squares - spot.layer() }
      })
      .sorted()
    pairs.get_or_insert((x, y), []).push((spokes[0], spokes[1]))
  }

  pairs.any((_, edge) => edge.any(p => edge.any(q => p.0 < q.0 < p.1 < q.1)))
}

test "the test for crossing knows a pile that paper can't take" {
  (layers, crosses) = each(([0, 1, 2, 3], false), ([0, 3, 2, 1], false), ([0, 2, 1, 3], true))
  pile = Stack(4, square => Spot(0, 0, layers[square], Facing { mirrors_x: square % 2 == 1 }))
  expect crosses_itself(uncut(4, 1), pile) == crosses
}

test "a flat sheet folds four ways on each line, and a slit frees more flaps" {
  var sheet = uncut(2, 2)
  expect folds_of(sheet, Stack.flat(sheet)).size == 8
  sheet.cut(slit(0, 1, 1, 1))
  expect folds_of(sheet, Stack.flat(sheet)).size == 12
  expect folds_of(uncut(1, 1), Stack.flat(uncut(1, 1))).is_empty()
}

test "no fold tears, crosses or loses paper, and each square lands where paper would" (seed: u64) {
  var rng = random.new(seed)
  sheet = random_sheet(edit rng, each(9, max_squares))
  var stack = Stack.flat(sheet), paper = Paper.flat(sheet)
  for _ in 0..20 {
    fold = rng.choice(folds_of(sheet, stack)) else panic("a fold can always be opened")
    paper = paper.folded(stack.step(fold))
    stack = stack.folded(fold)
    expect spots_of(paper) == List.filled_by(sheet.size(), square => (square, stack.spots[square]))
    expect not crosses_itself(sheet, stack)
  }
}
