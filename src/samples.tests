// Sheets and grids for the tests of several modules.
import ./grid { Grid, Point }
import ./sheet { Sheet, Slit }

pub fn uncut(columns: Int, rows: Int) -> Sheet {
  Sheet.uncut(columns, rows) else panic("a valid size")
}

pub fn slit(x1: Int, y1: Int, x2: Int, y2: Int) -> Slit {
  Slit { from: Point { x: x1, y: y1 }, to: Point { x: x2, y: y2 } }
}

// Reads rows that are separated by slashes, as in "ab/cd".
pub fn drawing(text: Str) -> Grid<u8> {
  rows = text.split('/').list()
  Grid.filled_by(rows[0].size, rows.size, (x, y) => rows[y][x])
}
