import random
import ./grid { Grid }
import ./plain_search { PlainSearch }
import ./pose { Pose }
import ./samples { random_sheet, symmetric_sheet, uncut }
import ./search { Limits, Search }
import ./sheet { Sheet, has }
import ./stack { Stack }
import ./surfaces { Surfaces }

fn seen(stack: Stack, turns_over: Bool) -> Grid<u8> {
  Grid.filled_by(stack.width, stack.height, (x, y) => {
    (face, turns) = Pose { turns_over, turns: 0 }.showing(stack, x, y)
    u8(face.square)
      | (if face.side is :back { back_bit } else { 0 })
      | (if turns == 2 { upside_down_bit } else { 0 })
  })
}

fn half_turned(cells: Grid<u8>) -> Grid<u8> { cells.turned(2).map(cell => cell ^ upside_down_bit) }

// Goes on until a layer has more than `enough` stacks, or the search stops.
fn expect_plain_views(sheet: Sheet, width: Length, height: Length, limits: Limits, enough: Int) {
  var search = Search(sheet, limits), plain = PlainSearch(sheet, limits)
  var surfaces = Surfaces(sheet, search.orbits.group.size(), [(width, height)])
  var views = Views(width, height)
  var expected = Map<Grid<u8>, Int>()
  loop {
    newest = surfaces.add_newest(edit search, _ => true)
    views.add_layer(newest, search.orbits.group)
    for key in plain.queues.flatten() {
      stack = plain.codec.decode(key)
      for turns_over in [false, true] {
        if not [0, 1].any(turns => Pose { turns_over, turns }.has_outline(stack, width, height)) {
          continue
        }

        cells = seen(stack, turns_over)
        if not expected.has(half_turned(cells)) { _ = expected.get_or_insert(cells, search.depth) }
      }
    }

    if search.newest_count > enough or search.advance() is not none { break }
    _ = plain.advance()
  }

  // A surface may be listed again, for a later stack.
  var found = Map<Grid<u8>, Int>()
  for view, faces in views.faces {
    columns = if views.is_tall[view] { views.short } else { views.long }
    listed = Grid.filled_by(
      columns,
      views.area() / columns,
      (x, y) => views.cells[view * views.area() + y * columns + x],
    )
    cells = if views.sightings[view] & 1 == 1 { half_turned(listed) } else { listed }
    if not found.has(half_turned(cells)) { _ = found.get_or_insert(cells, views.depth(view)) }
    expect faces.size() == views.area()
    expect cells.cells.all(
      cell => has(if cell & back_bit == 0 { faces.fronts } else { faces.backs }, cell & 63)
    )
    expect views.twins[view] == (views.faces[..view].find_last(faces) else view)
  }

  expect found.entry_list() == expected.entry_list()
}

test "the views are the surfaces that the plain search's stacks show, in its order" (seed: u64) {
  var rng = random.new(seed)
  sheet = if rng.below(4) == 0 { random_sheet(edit rng, 9) } else { symmetric_sheet(edit rng, 16) }
  (width, height) = (1 + rng.below(sheet.columns), 1 + rng.below(sheet.rows))
  expect_plain_views(sheet, width, height, Limits {}, 50)
}

test "a layer that's cut short has the views of just the stacks before the cut" {
  set_time_limit(120s)
  expect_plain_views(uncut(13, 1), 4, 1, Limits { max_states: 40_000 }, Int.max_value())
}
