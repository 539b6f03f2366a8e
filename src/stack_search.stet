// Finds every stack that a sheet can be folded into, one fold deeper at a time, on all cores.
//
// Each batch has two phases. First every shard folds some of its newest states into an outbox of
// its own. Then every shard collects its share of all the outboxes. Nothing is locked, and the
// result is the same on any number of cores.
import parallel
import ./flaps { each_fold, folds_of }
import ./key { Codec, flat_key }
import ./recipe { Step }
import ./search { Limits, Stop }
import ./shard { Outbox, Shard, StateId, id_of, shard_and_position, shard_count }
import ./sheet { Sheet }
import ./stack { Stack }

// Outboxes still hold the duplicates, so each shard folds only this many states between
// collections.
const batch_size = 256

// The newest states, which take `depth` folds, are those from newest_from[i] on in shard i.
pub type Search {
  sheet: Sheet,
  codec: Codec,
  limits: Limits,
  shards: List<Shard>,
  outboxes: List<Outbox>,
  newest_from: List<Size>,
  pub readonly depth: Size = 0,
  pub readonly is_partial: Bool = false,  // The limit on states cut this depth short.
}

pub fn Search.new(sheet: Sheet, limits: Limits) -> Search {
  codec = Codec(sheet)
  var shards = List.filled_by(shard_count, number => Shard(number, codec.words)), outbox = Outbox()

  // The flat sheet has no parent, so this one is never read.
  outbox.send(flat_key[..codec.words], id_of(0, 0))
  for edit shard in shards { shard.collect(outbox) }

  outboxes = List.filled(shard_count, Outbox())
  Search { sheet, codec, limits, shards, outboxes, newest_from: List.filled(shard_count, 0) }
}

pub fn Search.state_count(self) -> Int { @shards.sum(shard => shard.size()) }

pub fn Search.newest_count(self) -> Int { @state_count() - @newest_from.sum() }

// Goes one fold deeper, or returns why it can't.
pub fn Search.advance(edit self) -> Stop? {
  if @is_partial { return :state_limit }
  if @limits.max_folds == @depth { return :fold_limit }

  ends = @shards.map(shard => shard.size())
  var longest = 0
  for number, end in ends { longest = max(longest, end - @newest_from[number]) }
  for done in 0..longest by batch_size {
    if @state_count() >= @limits.max_states {
      @is_partial = true
      break
    }

    @fold_batch(done, ends)
  }

  if @state_count() == ends.sum() {
    return if @is_partial { :state_limit } else { :exhausted }
  }

  @newest_from = ends
  @depth += 1
  none
}

fn Search.fold_batch(edit self, done: Int, ends: [Size]) {
  @outboxes.parallel_each((number, edit outbox) => {
    outbox.clear()
    start = @newest_from[number] + done
    for position in start..min(start + batch_size, ends[number]) {
      send_folds(
        @sheet,
        @codec,
        @shards[number].key(position),
        id_of(number, position),
        edit outbox,
      )
    }
  })

  @shards.parallel_each((_, edit shard) => {
    for outbox in @outboxes { shard.collect(outbox) }
  })
}

fn send_folds(sheet: Sheet, codec: Codec, key: [u64], id: StateId, edit outbox: Outbox) {
  stack = codec.decode(key)
  var padded = flat_key
  padded[..key.size].copy_from(key)
  each_fold(sheet, stack, skips_twins: true, fold => {
    var next = copy padded
    codec.apply(edit next, stack, fold)
    outbox.send(next[..codec.words], id)
  })
}

// Gathers what `inspect` finds in one shard's newest stacks that have one of these numbers of
// piles.
pub fn Search.inspect_newest<T>(
  self,
  number: Int,
  pile_counts: [Int],
  inspect: pure fn(StateId, Stack, edit List<T>),
) -> List<List<T>> {
  shard = @shards[number]
  first = @newest_from[number]
  parallel.filled_by((shard.size() - first).ceil_div(batch_size), batch => {
    var found = List<T>()
    start = first + batch * batch_size
    for position in start..min(start + batch_size, shard.size()) {
      key = shard.key(position)
      if pile_counts.has(@codec.pile_count(key)) {
        inspect(id_of(number, position), @codec.decode(key), edit found)
      }
    }

    found
  })
}

// Returns the fewest steps that fold the flat sheet into a state, and how they leave it lying.
// States don't store their folds, so each is found again among those of its parent.
pub fn Search.route(self, id: StateId) -> (List<Step>, Stack) {
  var keys = List<[u64]>(), at = id
  loop {
    (number, position) = shard_and_position(at)
    if @shards[number].key(position) == flat_key[..@codec.words] { break }
    keys.push(@shards[number].key(position))
    at = @shards[number].parent(position)
  }

  var steps = List<Step>(), stack = Stack.flat(@sheet), key = flat_key
  for wanted in reverse keys {
    folds = folds_of(@sheet, stack).filter(fold => {
      var next = copy key
      @codec.apply(edit next, stack, fold)
      next[..@codec.words] == wanted
    })

    // Either side of a crease can be the one that moves, and the smaller is easier to handle.
    easiest = folds.min_by(fold => fold.flap.count_ones()) else panic("a fold led to this state")
    steps.push(stack.step(easiest))
    @codec.apply(edit key, stack, easiest)
    stack = stack.folded(easiest)
  }

  (steps, stack)
}
