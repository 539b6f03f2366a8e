// The different surfaces of one size that the search has found, in order of their first sightings.
import parallel
import cpu/simd512
import ./faces { Faces }
import ./row { Row, all_if, blend, pick, row_of, squares_where }
import ./sheet { Length, max_squares }
import ./surfaces { Found, Sighting, back_bit, unseen, upside_down_bit }
import ./symmetry { Group, Symmetry }

// Each list has an item for each view, except `cells`, which has those of each view in turn.
pub type Views {
  pub readonly long: Length,
  pub readonly short: Length,
  pub readonly faces: List<Faces> = [],
  pub readonly sightings: List<Sighting> = [],
  pub readonly cells: List<u8> = [],
  pub readonly is_tall: List<Bool> = [],
  // The latest earlier view that has the same faces, or the view itself if there's none.
  pub readonly twins: List<u32> = [],
  // The first view of each layer.
  starts: List<Size> = [],
}

pub fn Views.new(width: Length, height: Length) -> Views {
  Views { long: max(width, height), short: min(width, height) }
}

pub inline fn Views.area(self) -> Size { @long * @short }

pub fn Views.first_newest(self) -> Size { @starts.last() else 0 }

// The number of folds that it takes to show a view.
pub fn Views.depth(self, view: Int) -> Size { @starts.partition_point(start => start <= view) - 1 }

// Whether the next view is the other side of the same stack.
pub inline fn Views.shares_stack(self, view: Int) -> Bool {
  @sightings.get(view + 1) is some(next) and next >> 2 == @sightings[view] >> 2
}

// One image of a surface that has been found.
data Source { sighting: Sighting, part: u16, image: u16, surface: u32 }

// Adds the images of the next layer's surfaces that have this size.
pub fn Views.add_layer(edit self, found: [Found], group: Group) {
  @starts.push(@faces.size)
  var sources = List<Source>()
  for part, each in found {
    for i, surface in each.surfaces {
      if surface.faces.size() != @area() or (surface.width != @long and surface.width != @short) {
        continue
      }

      for image, sighting in each.firsts.chunk(i, group.size()) {
        if sighting != unseen {
          sources.push(Source { sighting, part: u16(part), image: u16(image), surface: u32(i) })
        }
      }
    }
  }

  if sources.is_empty() { return }

  // An orbit that was kept twice has the same side of the same stacks in both.
  parallel.sort_by_int(edit sources, source => Int(source.sighting))
  sources.dedup_by(source => source.sighting >> 1)
  @add_images(found, group, sources)
  @find_twins()
}

// The cell of a surface that comes to each cell of its image.
fn cells_from(symmetry: Symmetry, width: Length, height: Length) -> Row {
  var from = [u8(0); max_squares]
  for cell in 0..width * height {
    (column, row) = (cell % width, cell / width)
    x = if symmetry.motion.flips_x != symmetry.swaps_sides { width - 1 - column } else { column }
    y = if symmetry.motion.flips_y { height - 1 - row } else { row }
    from[if symmetry.motion.transposes { x * height + y } else { y * width + x }] = u8(cell)
  }

  from
}

simd fn Views.add_images(edit self, found: [Found], group: Group, sources: [Source]) {
  simd512.enable()
  moved_cells =
    group.symmetries.map(each => [cells_from(each, @long, @short), cells_from(each, @short, @long)])
  (area, total) = (@area(), @faces.size + sources.size)
  @cells.grow_to(total * area + max_squares, 0)
  @faces.reserve_exact(sources.size)
  @sightings.reserve_exact(sources.size)
  for i, source in sources {
    if sources.get(i + 16) is some(later) { found[later.part].surfaces.prefetch(later.surface) }

    (surface, symmetry) =
      (found[source.part].surfaces[source.surface], group.symmetries[source.image])
    is_tall = surface.width != @long
    cells = pick(surface.cells, moved_cells[source.image][Int(is_tall)])
    squares = pick(symmetry.to, cells)
    backs = squares_where(k => cells[k] & back_bit != 0) ^ all_if(symmetry.swaps_sides)
    upside_down = squares_where(k => cells[k] & upside_down_bit != 0)
      ^ (backs & all_if(symmetry.motion.transposes))
    with_sides = blend(backs, row_of(k => squares[k] | back_bit), squares)
    @cells[@faces.size * area..][..max_squares].copy_from(
      blend(upside_down, row_of(k => with_sides[k] | upside_down_bit), with_sides)
    )

    (fronts, others) = (symmetry.moved(surface.faces.fronts), symmetry.moved(surface.faces.backs))
    swapped = (fronts ^ others) & all_if(symmetry.swaps_sides)
    @faces.push(Faces { fronts: fronts ^ swapped, backs: others ^ swapped })
    @sightings.push(source.sighting)
    @is_tall.push((is_tall != symmetry.motion.transposes) & (@long != @short))
  }
}

// A slot of the hash table is 0, or has the latest view with some faces plus one, below the part of
// the hash that didn't choose the slot.
fn Views.find_twins(edit self) {
  bits = u64(2 * @faces.size).bit_width()
  mask = (u32(1) << bits) - 1
  var slots = List.filled(1 << bits, u32(0))
  @twins = List.filled_by(@faces.size, view => {
    if @faces.get(view + 16) is some(later) { slots.prefetch(hash(later) & mask) }

    hashed = hash(@faces[view])
    var slot = hashed & mask, twin = u32(view)
    while slots[slot] != 0 {
      entry = slots[slot] ^ (hashed & ~mask)
      if entry <= mask and @faces[entry - 1] == @faces[view] {
        twin = entry - 1
        break
      }

      slot = (slot + 1) & mask
    }

    slots[slot] = (hashed & ~mask) | u32(view + 1)
    twin
  })
}

inline fn hash(faces: Faces) -> u32 {
  factor = u64(0x9e37_79b9_7f4a_7c15)
  mixed = (faces.fronts *% factor) ^ faces.fronts.mul_high(factor) ^ faces.backs
  u32(((mixed ^ (mixed >> 32)) *% factor) >> 32)
}
