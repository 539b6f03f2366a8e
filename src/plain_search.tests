// The plain search. It really folds every stack, one at a time, in the order of order.stet.
import ./flaps { each_fold }
import ./plain_key { Codec, StackKey, flat_key }
import ./search { Limits, Stop }
import ./sheet { Sheet }

const queue_count = 64
const run_size = 256

pub type PlainSearch {
  sheet: Sheet,
  limits: Limits,
  pub readonly codec: Codec,
  pub readonly parents: Map<StackKey, StackKey>,
  pub readonly queues: List<List<StackKey>>,  // These have the newest stacks.
  is_partial: Bool = false,
  depth: Size = 0,
}

fn queue_of(codec: Codec, key: StackKey) -> Int {
  factor = u64(0x9e37_79b9_7f4a_7c15)
  var mixed = factor
  for word in key[..codec.words] {
    mixed = ((mixed ^ word) *% factor) ^ (mixed ^ word).mul_high(factor)
  }

  Int((mixed *% factor) >> 58)
}

pub fn PlainSearch.new(sheet: Sheet, limits: Limits) -> PlainSearch {
  codec = Codec(sheet)
  var queues = List.filled(queue_count, List<StackKey>())
  queues[queue_of(codec, flat_key)].push(flat_key)
  PlainSearch { sheet, limits, codec, parents: Map.of_pairs([(flat_key, flat_key)]), queues }
}

pub fn PlainSearch.advance(edit self) -> Stop? {
  if @is_partial { return :state_limit }
  if @limits.max_folds == @depth { return :fold_limit }

  var next = List.filled(queue_count, List<StackKey>()), done = 0
  while @queues.any(queue => queue.size > done) {
    if @parents.size >= @limits.max_states {
      @is_partial = true
      break
    }

    for queue in @queues {
      for key in queue[min(done, queue.size)..].first_items(run_size) {
        stack = @codec.decode(key)
        each_fold(@sheet, stack, skips_twins: true, fold => {
          var folded = copy key
          @codec.apply(edit folded, stack, fold)
          if @parents.has(folded) { return }
          @parents[folded] = key
          next[queue_of(@codec, folded)].push(folded)
        })
      }
    }

    done += run_size
  }

  if next.all(queue => queue.is_empty()) {
    return if @is_partial { :state_limit } else { :exhausted }
  }

  @queues = next
  @depth += 1
  none
}

// The stacks on the way to this one, ending with it. The flat sheet is left out.
pub fn PlainSearch.lineage(self, key: StackKey) -> List<StackKey> {
  if key == flat_key { [] } else { @lineage(@parents[key]) + [key] }
}
