// Finds every stack that a sheet can be folded into, one fold deeper at a time.
//
// The work is done on orbits (orbits.stet). If there are too many stacks, the last layer has just
// those that are born in its first few batches (order.stet).
import ./flaps { folds_of }
import ./order { Birth, Order, end_of_batches }
import ./orbits { OrbitId, Orbits, round_size }
import ./recipe { Step }
import ./sheet { Sheet }
import ./stack { Stack }

// A rank has 32 bits, and this leaves the queues ample room to fill unevenly.
pub type StateCount = Int where 1 <= it <= 2_000_000_000

pub const default_max_states = 20_000_000

// The number of states is tested between batches, so the search can go a batch over it.
pub data Limits { max_folds: Size? = none, max_states: StateCount = default_max_states }

pub type Stop = exhausted | fold_limit | state_limit

// The newest stacks take `depth` folds.
pub type Search {
  limits: Limits,
  pub readonly orbits: Orbits,
  pub readonly order: Order,
  pub readonly depth: Size = 0,
  pub readonly state_count: Int = 1,
  pub readonly newest_count: Int = 1,
  // If the limit on states cut this depth short, it has only the stacks of this many batches.
  cut: Size? = none,
}

pub fn Search.new(sheet: Sheet, limits: Limits) -> Search {
  orbits = Orbits(sheet)
  Search { limits, order: Order(orbits), orbits }
}

// The limit that makes this depth the last, if one does.
pub fn Search.limit_reached(self) -> Stop? {
  if @cut is not none { return :state_limit }
  if @limits.max_folds == @depth { return :fold_limit }
  if @state_count >= @limits.max_states { :state_limit } else { none }
}

// Goes one fold deeper, or returns why it can't.
pub fn Search.advance(edit self) -> Stop? {
  claim @depth == old @depth + Int(result is none)
  claim if result is some(:fold_limit) { @limits.max_folds == @depth }
  claim if result is some(:state_limit) { @cut is not none or @state_count >= @limits.max_states }

  // A search that a limit has stopped is never said to have found all that there is.
  claim if (old self).limit_reached() is some(stop) { result == stop }

  if @limit_reached() is some(stop) { return stop }

  room = @limits.max_states - @state_count
  parents = @orbits.newest_ids()
  @orbits.begin_layer()
  var done = 0, found = 0
  while done < parents.size and not may_overflow(found, done, parents.size, room) {
    @orbits.fold(parents[done..].first_items(round_size))
    (done, found) = (min(done + round_size, parents.size), @orbits.newest_stacks())
  }

  if found == 0 { return :exhausted }

  @newest_count = if done == parents.size and found < room {
    found
  } else {
    @fill(parents[done..], room)
  }

  @state_count += @newest_count
  @depth += 1
  none
}

// Whether a layer fills its `room`, or looks as if it will by far, now that some of its parents
// have been folded. A wrong guess only costs time.
fn may_overflow(found: Int, done: Int, parents: Int, room: Int) -> Bool {
  found >= room or (done > 0 and found * (parents / done) >= 4 * room)
}

// Finishes a layer that may reach the limit. It ends with the first batch that fills the `room`, if
// one does, and this returns the number of its stacks.
//
// The orbits that are `waiting` are folded in order of their first batch, and only until it's
// certain where the layer ends, since the whole layer could be many times too large.
fn Search.fill(edit self, waiting: [OrbitId], room: Int) -> Int {
  @order.prepare_for(@orbits, @depth + 1)
  batches = @order.batches(@depth)
  var queue = waiting.map(id => (@order.first_batch(@orbits, @depth, id), id))
  queue.sort_by_int(((batch, _)) => batch)

  var done = 0, needed = queue.size
  loop {
    enough = @orbits.newest_size() + room.ceil_div(4)
    while done < needed and @orbits.newest_size() < enough {
      round = queue[done..needed].first_items(round_size)
      @orbits.fold(round.map(((_, id)) => id))
      done += round.size
    }

    if done == needed { @orbits.drop_tables() }

    // More links can only make births earlier, so the layer ends here or before.
    var count = 0, end = 0
    counts = @order.births_by_batch(@orbits)
    while count < room and end < batches { (count, end) = (count + counts[end], end + 1) }

    needed = queue.partition_point(((batch, _)) => batch < end)
    if needed <= done {
      @orbits.drop_tables()
      if end < batches { @cut = end }
      return count
    }
  }
}

// Gets ready to tell the births of the newest stacks.
pub fn Search.prepare_births(edit self) { @order.prepare_for(@orbits, @depth) }

// Frees one shard's newest stacks if they'll never be folded. Routes to them can still be found.
pub fn Search.finish_with(edit self, shard: Int) {
  if @limit_reached() is not none { @orbits.drop_newest(shard) }
}

// The newest stacks are those that are born before this.
pub fn Search.end_of_births(self) -> Birth {
  end_of_batches(@cut else if @depth == 0 { 1 } else { @order.batches(@depth - 1) })
}

// Returns the fewest steps that fold the flat sheet into a stack, and how they leave it lying.
pub fn Search.route(self, depth: Size, birth: Birth) -> (List<Step>, Stack) {
  var steps = List<Step>(), stack = Stack.flat(@orbits.sheet)
  for wanted in @order.lineage(@orbits, depth, birth) {
    folds = folds_of(@orbits.sheet, stack)
      .filter(fold => @orbits.codec.dark_of(stack.folded(fold)) == wanted)

    // Either side of a crease can be the one that moves, and the smaller is easier to handle.
    easiest = folds.min_by(fold => fold.flap.count_ones()) else panic("a fold led to this state")
    steps.push(stack.step(easiest))
    stack = stack.folded(easiest)
  }

  (steps, stack)
}
