// Rectangles of values, such as pixels or piles of paper. x counts to the right, and y counts down.

pub data Point { x: Int, y: Int }

// A number of quarter turns, clockwise.
pub type Turns = Int where 0 <= it < 4

// The cells are in reading order.
pub type Grid<T> {
  pub readonly width: Size,
  pub readonly height: Size,
  pub readonly cells: List<T>,
}
  claim @cells.size == @width * @height

pub fn Grid.filled_by<T>(width: Size, height: Size, cell: fn(Int, Int) -> T) -> Grid<T> {
  claim result.width == width and result.height == height
  claim every y in 0..height {
    every x in 0..width { identical(result.at(x, y), cell(x, y)) }
  } by {
    index_is_inside(width, height, x, y)
  }

  Grid { width, height, cells: List.filled_by(width * height, i => cell(i % width, i / width)) }
}

pub proof fn index_is_inside(width: Size, height: Size, x: Int, y: Int) {
  require 0 <= x < width, 0 <= y < height
  claim 0 <= y * width + x < width * height
  claim (y * width + x) % width == x and (y * width + x) / width == y
}

pub fn Grid.at(self, x: Int, y: Int) -> read T {
  require 0 <= x < @width, 0 <= y < @height

  @cells[y * @width + x]
}

pub fn Grid.row(self, y: Int) -> [T] { @cells[y * @width..(y + 1) * @width] }

// Swaps left and right.
pub fn Grid.mirrored<T: Copy>(self) -> Grid<T> {
  Grid.filled_by(@width, @height, (x, y) => @at(@width - 1 - x, y))
}

pub fn Grid.turned<T: Copy>(self, turns: Turns) -> Grid<T> {
  match turns {
    0 => self
    1 => Grid.filled_by(@height, @width, (x, y) => @at(y, @height - 1 - x))
    2 => Grid.filled_by(@width, @height, (x, y) => @at(@width - 1 - x, @height - 1 - y))
    else => Grid.filled_by(@height, @width, (x, y) => @at(@width - 1 - y, x))
  }
}

pub fn Grid.map<T, U>(self, convert: fn(T) -> U) -> Grid<U> {
  Grid { width: @width, height: @height, cells: @cells.map(convert) }
}
