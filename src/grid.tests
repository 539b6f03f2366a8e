// 1 2 3
// 4 5 6
fn sample() -> Grid<Int> { Grid.filled_by(3, 2, (x, y) => 3 * y + x + 1) }

test "a grid turns clockwise" {
  expect sample().turned(0) == sample()
  expect sample().turned(1) == Grid<Int> { width: 2, height: 3, cells: [4, 1, 5, 2, 6, 3] }
  expect sample().turned(2) == Grid<Int> { width: 3, height: 2, cells: [6, 5, 4, 3, 2, 1] }
  expect sample().turned(3) == Grid<Int> { width: 2, height: 3, cells: [3, 6, 2, 5, 1, 4] }
}

test "a mirror swaps left and right" { expect sample().mirrored().row(1) == [6, 5, 4] }
