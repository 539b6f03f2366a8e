// Finds what the newest stacks show, if they're solid rectangles of a wanted size.
//
// Many stacks show the same surface, and surfaces have images just as stacks do. So this keeps one
// surface of each orbit, and for each of its images the first stack that shows it.
import parallel
import cpu/simd512
import ./contacts { Contacts, Layout }
import ./faces { Faces }
import ./key_table { KeyTable, Outbox, shard_count }
import ./order { Birth, birth_bits }
import ./row {
  Row, all_if, blend, bunch_size, gathered, identity, pick, row_of, squares_where, to_row, to_words,
}
import ./search { Search }
import ./sheet { Length, Sheet, Squares, each_square, first_of, has, max_squares, only }
import ./symmetry { Group, Image, swapping_images }

// A stack, and how it shows a surface. In order, it has the stack's queue, its birth, a bit that's
// set if the stack is turned over, and one that's set if the surface is then upside down.
pub type Sighting = u64

pub const unseen: Sighting = u64.max_value()

pub inline fn birth_of(sighting: Sighting) -> Birth { (sighting >> 2) & ((1 << birth_bits) - 1) }

// A cell of a surface is the square that's seen there, and then these two bits.
pub const back_bit: u8 = 64
pub const upside_down_bit: u8 = 128

// The cells are in reading order. The first square of `faces` isn't upside down.
//
// An image of it has the same cells, flipped as the symmetry flips the sheet, flipped from left to
// right if it swaps the sides, and then transposed if it transposes the sheet.
pub data Surface { cells: Row, faces: Faces, width: Length }

// A key has a byte for each square. It's 0 if that's hidden, and otherwise has the square's cell,
// then a bit if it shows its back, and then a bit if it's in the left column.
inline fn faces_of(key: Row, sheet: Sheet) -> Faces {
  shown = sheet.squares() & squares_where(k => key[k] != 0)
  backs = shown & squares_where(k => key[k] & 2 != 0)
  Faces { fronts: shown & ~backs, backs }
}

inline fn Surface.from_key(key: Row, sheet: Sheet) -> Surface {
  faces = faces_of(key, sheet)
  shown = faces.fronts | faces.backs
  width = faces.size() / (shown & squares_where(k => key[k] & 1 != 0)).count_ones()

  // Each fold across the sheet puts the rows beyond it out of step with those of the surface.
  (odd_cells, odd_squares) = (odd_rows[width], odd_rows[sheet.columns])
  first = first_of(shown)
  first_parity = has(odd_cells, key[first] >> 2) != has(odd_squares, first)
  var cells = [u8(0); max_squares]
  each_square(shown, square => {
    cell = key[square] >> 2
    is_upside_down = (has(odd_cells, cell) != has(odd_squares, square)) != first_parity
    cells[cell] = u8(square)
      | (u8(Int(has(faces.backs, square))) * back_bit)
      | (u8(Int(is_upside_down)) * upside_down_bit)
  })

  Surface { cells, faces, width }
}

// For each width, the cells that are in odd rows.
const odd_rows: List<u64> = List.filled_by(max_squares + 1, width => {
  squares_where(cell => width > 0 and cell / width % 2 == 1)
})

// A surface's value is the first sighting of each image. Those from position `known` on are new.
data Shard { table: KeyTable, known: Size = 0 }

// Each of these looks at one shard of the search, this many orbits between collections.
data Scout { outbox: Outbox, end_of_births: Birth, births: List<Birth> = [] }

const scout_count = 8
const orbits_per_round = 3072

pub type Surfaces {
  areas: u64,                   // Bit n - 1 is set if a surface of n squares may be wanted.
  heights: [u64; max_squares],  // The same, for the heights that are wanted with each width.
  shards: List<Shard>,
}

// A size is wanted either way up.
pub fn Surfaces.new(sheet: Sheet, images: Size, sizes: [(Int, Int)]) -> Surfaces {
  var areas: u64 = 0, heights = [u64(0); max_squares]
  for (width, height) in sizes {
    areas |= only(width * height - 1)
    heights[width - 1] |= only(height - 1)
    heights[height - 1] |= only(width - 1)
  }

  shards = List.filled_by(shard_count, number => Shard {
    table: KeyTable(number, sheet.size().ceil_div(8), images),
  })

  Surfaces { areas, heights, shards }
}

// Some surfaces, and for each of them a sighting of each image, which may be `unseen`.
pub data Found { surfaces: List<Surface> = [], firsts: List<Sighting> = [] }

// Returns the surfaces that no earlier layer has shown, if their faces are wanted. That test has to
// give the same answer for all of a surface's images.
pub fn Surfaces.add_newest(
  edit self,
  edit search: Search,
  is_wanted: pure fn(Faces) -> Bool,
) -> List<Found> {
  search.prepare_births()
  images = search.orbits.group.size()
  var scouts =
    List.filled(scout_count, Scout { outbox: Outbox(), end_of_births: search.end_of_births() })
  for first in 0..shard_count by scout_count {
    sizes = List.filled_by(scout_count, i => search.orbits.part(search.depth, first + i).size)
    for start in 0..(sizes.max() else 0) by orbits_per_round {
      scouts.parallel_each((i, edit scout) => {
        if start == 0 {
          scout.births = search.order.births(search.orbits, search.depth, first + i)
        }

        scout.outbox.clear()
        end = min(start + orbits_per_round, sizes[i])
        match images {
          2 => scout.look<2>(self, search, first + i, start, end)
          4 => scout.look<4>(self, search, first + i, start, end)
          8 => scout.look<8>(self, search, first + i, start, end)
          else => scout.look<16>(self, search, first + i, start, end)
        }
      })

      @shards.parallel_each((_, edit shard) => match images {
        2 => shard.collect<2>(scouts)
        4 => shard.collect<4>(scouts)
        8 => shard.collect<8>(scouts)
        else => shard.collect<16>(scouts)
      })
    }

    for shard in first..first + scout_count { search.finish_with(shard) }
  }

  var found = List.filled(shard_count, Found {})
  is_last = search.limit_reached() is not none
  edit shards = @shards[..]
  parallel.each_index(shard_count, i => {
    edit shard = shards[i]
    found[i] = shard.newest(search.orbits.sheet, is_wanted)
    if is_last { shard.table.truncate(0) }
    shard.known = shard.table.size
  })

  found
}

simd fn Shard.newest(self, sheet: Sheet, is_wanted: pure fn(Faces) -> Bool) -> Found {
  simd512.enable()
  var found = Found {}
  for position in @known..@table.size {
    key = to_row(@table.key(position))
    if not is_wanted(faces_of(key, sheet)) { continue }
    found.surfaces.push(Surface.from_key(key, sheet))
    found.firsts.extend(@table.value(position))
  }

  found
}

simd fn Shard.collect<n>(edit self, scouts: [Scout]) {
  simd512.enable()
  var outboxes = List<read Outbox>()
  for scout in scouts { outboxes.push(scout.outbox) }
  @table.collect(outboxes, n, (_, is_new, _, payload, edit value) => {
    (sightings, stale) = (payload[..n], all_if(is_new))
    edit firsts = value[..n]
    for k in 0..n { firsts[k] = min(firsts[k] | stale, sightings[k]) }
  })
}

// Sends the near and the far surface of each of these orbits that has a wanted outline.
simd fn Scout.look<n>(
  edit self,
  wanted: Surfaces,
  search: Search,
  shard: Int,
  start: Int,
  end: Int,
) {
  simd512.enable()
  codec = search.orbits.codec
  var darks = [identity; bunch_size], offsets = [0; bunch_size]
  var lights = [[u8(0); 2 * max_squares]; bunch_size]
  var layouts = [codec.layout(identity); bunch_size]
  var next = start
  while next < end {
    var count = 0
    while count < bunch_size and next < end {
      dark = search.orbits.leader(search.depth, shard, next)
      (darks[count], offsets[count]) = (dark, next)
      count += Int(has(wanted.areas, codec.outside(dark).count_ones() - 1))
      next += 1
    }

    for i in 0..count { codec.invert(darks[i], edit lights[i]) }
    for i in 0..count { layouts[i] = codec.layout(darks[i]) }
    for i in 0..count {
      (width, height) = (layouts[i].width, layouts[i].height)
      is_solid = width * height == codec.outside(darks[i]).count_ones()
      if is_solid & has(wanted.heights[width - 1], height - 1) {
        @send_sides<n>(
          search,
          Contacts { dark: darks[i], light: gathered(lights[i]) },
          layouts[i],
          offsets[i],
        )
      }
    }
  }
}

inline fn Scout.send_sides<n>(
  edit self,
  search: Search,
  contacts: Contacts,
  layout: Layout,
  offset: Int,
) {
  (codec, group) = (search.orbits.codec, search.orbits.group)
  queues = search.order.queues.of_images<n>(search.orbits, contacts)
  births = @births[offset * n..][..n]
  var stacks = [u64(0); n]
  for k in 0..n {
    stacks[k] = if births[k] < @end_of_births {
      ((queues[k] <<% birth_bits) | births[k]) <<% 2
    } else {
      unseen
    }
  }

  (dark_outside, light_outside) = (codec.outside(contacts.dark), codec.outside(contacts.light))
  corners_x = group.starting_in(layout.mirrored_x) ^ swapping_images
  corners_y = group.starting_in(layout.mirrored_y)
  for far in [u64(0), u64.max_value()] {
    dark_shows = layout.dark_near ^ far
    shown = (dark_outside & dark_shows) | (light_outside & ~dark_shows)
    (key, way, is_turned) = leading_surface<n>(group, layout, shown, far)

    // An image of the stack is held with its own square 0 front up and upright.
    turned_over = corners_x ^ corners_y ^ far
    way_swaps = all_if(has(swapping_images, way))
    upside_down = ((group.transposes & (corners_x ^ far)) | (~group.transposes & corners_y))
      ^ all_if(is_turned)
      ^ ((swapping_images ^ way_swaps) & all_if(has(group.transposes, way)))
    var seen = [u64(0); n], sightings = [u64(0); n]
    for k in 0..n {
      seen[k] = stacks[k] | if has(turned_over, k) { 2 } else { 0 }
    }

    for k in 0..n {
      seen[k] |= if has(upside_down, k) { 1 } else { 0 }
    }

    images = group.after[way]
    for k in 0..n { sightings[k] = seen[Int(images[k]) & (n - 1)] }
    @outbox.send(to_words(key), codec.size.ceil_div(8), 0, sightings)
  }
}

// Returns the key of the image that stands for a surface's orbit, the symmetry that makes it, and
// whether that image then needed a half turn. `far` is all ones for the far side of the stack.
//
// The image is chosen by its faces alone. If two images have the same faces, an orbit may be kept
// twice, which only costs time.
inline fn leading_surface<n>(
  group: Group,
  layout: Layout,
  shown: Squares,
  far: u64,
) -> (Row, Image, Bool) {
  backs = layout.mirrored_x ^ layout.mirrored_y ^ far
  sides = blend(shown, blend(backs, [2; max_squares], [1; max_squares]), [0; max_squares])
  symmetries = group.symmetries[..n]
  var least = u64.max_value()
  for motion in 0..n / 2 {
    moved = pick(sides, symmetries[2 * motion].from)
    (ones, twos) = (squares_where(k => moved[k] & 1 != 0), squares_where(k => moved[k] & 2 != 0))
    least = min(least, (digest(ones, twos) & ~15) | u64(2 * motion))
    least = min(least, (digest(twos, ones) & ~15) | u64(2 * motion + 1))
  }

  way = Int(least & 15)
  symmetry = symmetries[way]
  (swaps, transposes) = (all_if(symmetry.swaps_sides), all_if(symmetry.motion.transposes))
  moved = pick(sides, symmetry.from)
  first = symmetry.from[first_of(squares_where(k => moved[k] != 0))]
  is_turned =
    has((transposes & (layout.mirrored_x ^ swaps ^ far)) | (~transposes & layout.mirrored_y), first)

  (width, height) = (u8(layout.width), u8(layout.height))
  flips_x = all_if(symmetry.motion.flips_x != is_turned) ^ swaps ^ far
  xs = blend(flips_x, row_of(k => width -% 1 -% layout.xs[k]), layout.xs)
  ys = blend(
    all_if(symmetry.motion.flips_y != is_turned),
    row_of(k => height -% 1 -% layout.ys[k]),
    layout.ys,
  )
  (columns, rows) = (blend(transposes, ys, xs), blend(transposes, xs, ys))
  stride = if symmetry.motion.transposes { height } else { width }
  low_bits = blend(backs ^ swaps, [2; max_squares], [0; max_squares])
  key = row_of(
    k => ((rows[k] *% stride +% columns[k]) *% 4)
      | low_bits[k]
      | if columns[k] == 0 { 1 } else { 0 }
  )
  (pick(blend(shown, key, [0; max_squares]), symmetry.from), way, is_turned)
}

inline fn digest(fronts: Squares, backs: Squares) -> u64 {
  (fronts ^ backs.rotate_left(29)) *% 0x9e37_79b9_7f4a_7c15
}
