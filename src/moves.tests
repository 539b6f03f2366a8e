import random
import ./flaps { each_fold, folds_of }
import ./samples { random_sheet, slit, symmetric_sheet, uncut }
import ./spot { Facing, Spot }
import ./stack { Stack }

fn stack_of(codec: Codec, dark: Row) -> Stack {
  (layout, light) = (codec.layout(dark), codec.contacts(dark).light)
  farther = blend(layout.dark_near, light, dark)
  Stack(codec.size, square => {
    var layer = 0, at = Int(square)
    while farther[at] != at { (layer, at) = (layer + 1, farther[at]) }
    facing = Facing {
      mirrors_x: has(layout.mirrored_x, square),
      mirrors_y: has(layout.mirrored_y, square),
    }

    Spot(layout.xs[square], layout.ys[square], layer, facing)
  })
}

// The moves have to make the same stacks as the plain folds of the image do, in the same order.
fn expect_plain_folds(sheet: Sheet, stack: Stack, image: Int) {
  (codec, group) = (Codec(sheet), Group(sheet))
  (dark, symmetry) = (codec.dark_of(stack), group.symmetries[image])
  var folder = Folder(sheet, group), expected = List<Row>()
  folder.fold(codec, [dark])

  moved = stack_of(codec, symmetry.apply(codec.contacts(dark)))
  each_fold(
    sheet,
    moved,
    skips_twins: true,
    fold => expected.push(codec.dark_of(moved.folded(fold))),
  )

  righting = Righting.of(group, codec.layout(dark))
  turns = folder.moves.map(move => move.turns<16>(group.transposes, righting)[image])
  expect Set.of(turns).size == turns.size and turns.all(turn => turn < 1 << turn_bits)
  order = List.filled_by(turns.size, i => i).sorted_by(i => turns[i])
  expect order.map(i => symmetry.apply(folder.stacks[i])) == expected
  expect folder.stacks.all(contacts => contacts == codec.contacts(contacts.dark))
}

test "the moves are the plain folds, for every image of a stack" (seed: u64) {
  var rng = random.new(seed)
  largest = each(16, max_squares)
  sheet = if rng.below(3) == 0 {
    random_sheet(edit rng, largest)
  } else {
    symmetric_sheet(edit rng, largest)
  }

  var stack = Stack.flat(sheet)
  for _ in 0..rng.below(12) {
    stack = stack.folded(rng.choice(folds_of(sheet, stack)) else break)
  }

  expect_plain_folds(sheet, stack, rng.below(Group(sheet).size()))
}

test "a packet may sprawl over more than 64 cells" {
  var sheet = uncut(8, 8)
  sheet.cut(slit(1, 1, 8, 1))
  sheet.cut(slit(1, 7, 8, 7))
  var stack = Stack.flat(sheet)
  for _ in 0..3 {
    stack = folds_of(sheet, stack)
        .map(fold => stack.folded(fold))
        .max_by(next => next.width * next.height)
      else panic("there are folds")
    expect stack.width * stack.height > max_squares
    expect_plain_folds(sheet, stack, each(0..4))
  }
}
