// Puts the stacks of each layer in one fixed order. It decides which of them are searched when
// --max-states cuts a layer short, and which way to show a picture is preferred.
//
// A stack is born of the first fold that leads to it. A hash of its contacts gives it one of 64
// queues, and each queue is in order of birth. The queues then take turns to have their stacks
// folded, 256 at a time. One turn of all the queues is a batch, and a stack's rank says when it's
// folded.
//
// Nothing is really folded in that order. The births follow from the links between orbits, for all
// of an orbit's images at once, and only if they're needed.
import parallel
import cpu/simd512
import ./contacts { Codec, Contacts }
import ./key_table { shard_count }
import ./moves { Folder, Righting, turn_bits }
import ./orbits { Link, OrbitId, Orbits, shard_and_offset }
import ./row {
  Row, blend, bunch_size, gathered, identity, lanes_where, pick, row_of, squares_where, squeezed,
  to_words, words_by,
}
import ./sheet { each_square, max_squares }

pub const queue_bits = 6
const queue_count = 1 << queue_bits
const run_bits = 8
const batch_shift = queue_bits + run_bits

// The rank of an image that's the same stack as an earlier image.
const no_rank = u32.max_value()

// The parent's rank, above the turn of the fold among that parent's folds.
pub type Birth = u64
pub const birth_bits = 32 + turn_bits
pub const unborn: Birth = u64(no_rank) << turn_bits

// The births of a layer that come before this are those of its first `batches` batches.
pub fn end_of_batches(batches: Size) -> Birth { u64(batches) << (batch_shift + turn_bits) }

// The hash reads a stack's fields as words, with as many whole fields in each as fit. `low` and
// `high` say which squares are in the first eight fields of each word, and in the next eight.
pub type Queues { words: Size, low: Row, high: Row, low_squares: u64, high_squares: u64 }

pub fn Queues.new(codec: Codec) -> Queues {
  per_word = 64 / codec.bits
  low = row_of(k => u8(k / 8 * min(per_word, 16) + k % 8))
  high = row_of(k => low[k] + 8)
  Queues {
    words: codec.size.ceil_div(per_word),
    low,
    high,
    low_squares: squares_where(k => low[k] < codec.size),
    high_squares: squares_where(k => high[k] < codec.size and k % 8 + 8 < per_word),
  }
}

// Returns the queue of each image of a stack. The factor is 2^64 over the golden ratio.
pub inline fn Queues.of_images<n>(self, orbits: Orbits, contacts: Contacts) -> [u64; n] {
  bits = orbits.codec.bits
  var keys = [[u64(0); 8]; n]
  for image, symmetry in orbits.group.symmetries[..n] {
    dark = symmetry.apply(contacts)
    fields = row_of(k => dark[k] ^ identity[k])
    low = to_words(blend(@low_squares, pick(fields, @low), [0; 64]))
    high = to_words(blend(@high_squares, pick(fields, @high), [0; 64]))
    keys[image] = words_by(k => squeezed(low[k], bits) | (squeezed(high[k], bits) <<% (8 * bits)))
  }

  factor = u64(0x9e37_79b9_7f4a_7c15)
  var queues = [u64(0); n]
  for image in 0..n {
    var mixed = factor
    for word in keys[image][..@words] {
      mixed = ((mixed ^ word) *% factor) ^ (mixed ^ word).mul_high(factor)
    }

    queues[image] = (mixed *% factor) >> (64 - queue_bits)
  }

  queues
}

// One shard's part of a layer. It has a rank for each image of each orbit.
data Ranked { ranks: List<u32>, rightings: List<Righting> }

data Layer { parts: List<Ranked>, batches: Size }

pub type Order { pub readonly queues: Queues, layers: List<Layer> = [] }

pub fn Order.new(orbits: Orbits) -> Order { Order { queues: Queues(orbits.codec) } }

// Ranks the layers before this one, which have to be complete.
pub fn Order.prepare_for(edit self, orbits: Orbits, depth: Size) {
  while @layers.size < depth { @layers.push(@rank(orbits, @layers.size)) }
}

pub fn Order.batches(self, depth: Size) -> Size { @layers[depth].batches }

// The first batch in which one of an orbit's stacks is folded.
pub fn Order.first_batch(self, orbits: Orbits, depth: Size, id: OrbitId) -> Size {
  (shard, offset) = shard_and_offset(id)
  var first = no_rank
  for rank in @layers[depth].parts[shard].ranks.chunk(offset, orbits.group.size()) {
    first = min(first, rank)
  }

  Int(first >> batch_shift)
}

// The birth of each image of each orbit in one shard's part of a layer, going by the links so far.
// If several images are the same stack, all but the first are `unborn`.
pub fn Order.births(self, orbits: Orbits, depth: Size, shard: Int) -> List<Birth> {
  (part, images) = (orbits.part(depth, shard), orbits.group.size())
  var births = List.filled(part.size * images, if depth == 0 { 0 } else { unborn })
  if depth > 0 {
    parents = @layers[depth - 1].parts
    match images {
      2 => follow_links<2>(orbits, part.links, parents, edit births)
      4 => follow_links<4>(orbits, part.links, parents, edit births)
      8 => follow_links<8>(orbits, part.links, parents, edit births)
      else => follow_links<16>(orbits, part.links, parents, edit births)
    }
  }

  for (offset, unchanging) in part.symmetric {
    edit own = births.chunk(offset, images)
    for image in 0..images {
      each_square(unchanging, way => {
        same = orbits.group.after[way][image]
        if same > image {
          (own[image], own[same]) = (min(own[image], own[same]), unborn)
        }
      })
    }
  }

  births
}

simd fn follow_links<n>(orbits: Orbits, links: [Link], parents: [Ranked], edit births: [Birth]) {
  simd512.enable()
  transposes = orbits.group.transposes
  for i, link in links {
    if links.get(i + 16) is some(later) {
      (shard, offset) = shard_and_offset(later.parent)
      parents[shard].ranks.prefetch(offset * n)
      parents[shard].ranks.prefetch(offset * n + n - 1)
      parents[shard].rightings.prefetch(offset)
      births.prefetch(Int(later.child) * n)
      births.prefetch(Int(later.child) * n + n - 1)
    }

    (shard, offset) = shard_and_offset(link.parent)
    ranks = parents[shard].ranks[offset * n..][..n]
    var found = link.move().turns<n>(transposes, parents[shard].rightings[offset])
    for k in 0..n { found[k] |= u64(ranks[k]) << turn_bits }

    images = orbits.group.after[link.way()]
    edit own = births[Int(link.child) * n..][..n]
    for k in 0..n { own[k] = min(own[k], found[Int(images[k]) & (n - 1)]) }
  }
}

// How many of the newest layer's stacks are born in each batch, going by the links so far.
pub fn Order.births_by_batch(self, orbits: Orbits) -> List<Int> {
  batches = @batches(orbits.depth() - 1)
  parts = parallel.filled_by(shard_count, shard => {
    var counts = List.filled(batches + 1, u32(0))
    for birth in @births(orbits, orbits.depth(), shard) {
      counts[min(Int(birth >> (batch_shift + turn_bits)), batches)] += 1
    }

    counts
  })

  List.filled_by(batches, batch => parts.sum(counts => Int(counts[batch])))
}

// One shard's stacks, on their way to being ranked. `births` is grouped by queue, and queue i is
// from starts[i] to starts[i + 1]. The last queue is for the images that are unborn.
data Queued {
  queues: List<u8>,
  rightings: List<Righting>,
  births: List<Birth>,
  starts: [Size; queue_count + 2],
}

fn Order.rank(self, orbits: Orbits, depth: Size) -> Layer {
  var queued = parallel.filled_by(shard_count, shard => {
    births = @births(orbits, depth, shard)
    match orbits.group.size() {
      2 => @queues.enqueue<2>(orbits, depth, shard, births)
      4 => @queues.enqueue<4>(orbits, depth, shard, births)
      8 => @queues.enqueue<8>(orbits, depth, shard, births)
      else => @queues.enqueue<16>(orbits, depth, shard, births)
    }
  })

  // Each of these has the first shard's stacks, then the second's, and so on.
  positions = parallel.filled_by(queue_count, queue => {
    sorted_positions(queued.map(part => part.births[part.starts[queue]..part.starts[queue + 1]]))
  })

  for edit part in queued { part.births = [] }
  parts = parallel.filled_by(shard_count, shard => {
    var next = [0; queue_count]
    for earlier in queued[..shard] {
      for queue in 0..queue_count {
        next[queue] += earlier.starts[queue + 1] - earlier.starts[queue]
      }
    }

    ranks = queued[shard].queues.map(queue => {
      if queue == queue_count { return no_rank }
      position = positions[queue][next[queue]]
      next[queue] += 1
      ((position >> run_bits) << batch_shift) | (u32(queue) << run_bits) | (position & 255)
    })

    Ranked { ranks, rightings: queued[shard].rightings }
  })

  longest = positions.map(queue => Int(queue.size)).max() else panic("there are queues")
  Layer { parts, batches: longest.ceil_div(1 << run_bits) }
}

simd fn Queues.enqueue<n>(
  self,
  orbits: Orbits,
  depth: Size,
  shard: Int,
  births: [Birth],
) -> Queued {
  simd512.enable()
  var queues = List.filled(births.size, u8(0)), rightings = List<Righting>()
  var darks = [identity; bunch_size], lights = [[u8(0); 2 * max_squares]; bunch_size]
  for start in 0..births.size / n by bunch_size {
    count = min(births.size / n - start, bunch_size)
    for i in 0..count {
      darks[i] = orbits.leader(depth, shard, start + i)
      orbits.codec.invert(darks[i], edit lights[i])
    }

    for i in 0..count {
      rightings.push(Righting.of(orbits.group, orbits.codec.layout(darks[i])))
    }

    for i in 0..count {
      found = @of_images<n>(orbits, Contacts { dark: darks[i], light: gathered(lights[i]) })
      own = births[(start + i) * n..][..n]
      edit own_queues = queues[(start + i) * n..][..n]
      for k in 0..n {
        own_queues[k] = u8.wrap(found[k]) | (u8(Int(own[k] == unborn)) << queue_bits)
      }
    }
  }

  for edit queue in queues { queue = min(queue, queue_count) }
  var starts: [Size; queue_count + 2] = [0; queue_count + 2]
  for queue in queues { starts[queue + 1] += 1 }
  for queue in 0..=queue_count { starts[queue + 1] += starts[queue] }
  var grouped = List.filled(births.size, u64(0)), next = copy starts
  for i, queue in queues {
    grouped[next[queue]] = births[i]
    next[queue] += 1
  }

  Queued { queues, rightings, births: grouped, starts }
}

// Returns where each birth would be if they were all sorted. No two are equal.
//
// They're dealt into about as many bins as there are births, so that few share one, and then each
// counts the earlier births in its own bin.
simd fn sorted_positions(lists: [[Birth]]) -> List<u32> {
  simd512.enable()
  var count = 0, latest: Birth = 0
  for births in lists {
    count += births.size
    for birth in births { latest = max(latest, birth) }
  }

  shift = max(latest.bit_width() - u64(count).bit_width(), 0)
  var bounds = List.filled(Int(latest >> shift) + 3, u32(0))
  for births in lists {
    for birth in births { bounds[Int(birth >> shift) + 2] += 1 }
  }

  var total: u32 = 0
  for edit bound in bounds {
    total += bound
    bound = total
  }

  // This moves each bound up by a bin, which leaves bin i from bounds[i] to bounds[i + 1].
  var binned = List.filled(count + 8, u64.max_value())
  for births in lists {
    for birth in births {
      edit next = bounds[Int(birth >> shift) + 1]
      binned[next] = birth
      next += 1
    }
  }

  var positions = List.filled(count, u32(0)), done = 0
  for births in lists {
    for birth in births {
      bin = Int(birth >> shift)
      var position = Int(bounds[bin])
      for start in Int(bounds[bin])..Int(bounds[bin + 1]) by 8 {
        near = binned[start..][..8]
        position += lanes_where(k => near[k] < birth).count_ones()
      }

      positions[done] = u32(position)
      done += 1
    }
  }

  positions
}

// Returns the stacks on the way to the one that has this birth, ending with it. The flat sheet is
// left out.
pub fn Order.lineage(self, orbits: Orbits, depth: Size, birth: Birth) -> List<Row> {
  var stacks = List<Row>(), next = birth, folder = Folder(orbits.sheet, orbits.group)
  for layer in reverse 0..depth {
    (shard, at) = @find(layer, u32(next >> turn_bits))
    (offset, image) = (at / orbits.group.size(), at % orbits.group.size())
    folder.fold(orbits.codec, [orbits.leader(layer, shard, offset)])
    righting = @layers[layer].parts[shard].rightings[offset]
    taken = folder.moves.find_where(move => {
      move.turns<16>(orbits.group.transposes, righting)[image] == next & ((1 << turn_bits) - 1)
    }) else panic("a birth names a fold")

    stacks.push(orbits.group.symmetries[image].apply(folder.stacks[taken]))
    next = @births(orbits, layer, shard)[at]
  }

  stacks.reverse()
  stacks
}

// Returns a shard, and a position in its ranks.
simd fn Order.find(self, depth: Size, rank: u32) -> (Int, Int) {
  for shard, part in @layers[depth].parts {
    for at, other in part.ranks {
      if other == rank { return (shard, at) }
    }
  }

  panic("a stack has this rank")
}
