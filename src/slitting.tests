import random
import ./brief { Picture }
import ./brute_force
import ./design { default_max_tries }
import ./obstacles { Obstacle }
import ./plain_slits { all_sets }
import ./samples { brief_of, kite, random_picture, slit, strip_picture, uncut, with_random_mark }

fn chosen_for(text: Str, allowance: Allowance, limits: Limits = Limits {}) -> Chosen {
  choose(brief.parse(text), allowance, limits, default_max_tries)
}

test "no slit is added unless it's needed, and fewer folds can need more" {
  allowance = Allowance { slits: 2 }
  expect chosen_for(kite("4x2", 1), allowance).added == []
  expect chosen_for(kite("4x2", 4), allowance).added == [slit(0, 1, 3, 1)]

  shorter = chosen_for(kite("4x2", 4), allowance, Limits { max_folds: 3 })
  expect shorter.added == [slit(0, 1, 2, 1), slit(3, 0, 3, 1)] and shorter.doubts.is_empty()
}

// A 3x2 sheet has 9 single slits.
test "the limit on sheets is only reached if a set is left untried" {
  sheets = each(1, 9, 10, 11)
  expected: List<Limit> = if sheets < 10 { [:sheets] } else { [] }
  _ = chosen_for(kite("3x2", 3), Allowance { slits: 1, sheets }) catch NoSlits(refusal) {
    expect refusal.reached == Set.of(expected)
    return
  }

  panic("it was designed")
}

test "pictures that need too many faces are refused at once" {
  pictures = ["a", "b", "c", "d", "e"].map(name => strip_picture(name, [name, name.upper_ascii()]))
  crowded = brief_of(uncut(2, 2), pictures)
  allowance = Allowance { slits: 4 }
  expect choose(crowded, allowance, Limits {}, default_max_tries) fails Obstacle.too_many_fragments(
    10
  )
}

// Limits on states and tries can hide a design, but never without saying so.
test "it adds the first set that works by brute force, or else says which limit it reached" {
  set_time_limit(120s)
  var sheet = uncut(3, 2)
  keeps: List<Slit> = [slit(2, 0, 2, 2)]
  sheet.keep(keeps[0])
  sets = all_sets(sheet, keeps, 2)
  sights = sets.map(added => {
    var cut = copy sheet
    for line in added { cut.cut(line) }
    brute_force.sights_of(cut)
  })

  var rng = random.new(1), outcomes = Set<(Int?, Bool)>()
  for round in 0..225 {
    pictures = List.filled_by(1 + rng.below(3), _ => {
      (width, height) = [(2, 1), (3, 1), (2, 2), (2, 2), (4, 1)][rng.below(5)]
      random_picture(edit rng, width, height, colors: [2])
    })

    plain = brief_of(sheet, pictures, scatter: 1 + rng.below(3))
    request = if round < 150 { plain } else { with_random_mark(edit rng, plain) }
    max_folds = [2, 3, 99][rng.below(3)]
    first = sights.find_where(seen => {
      brute_force.fewest_folds(request, seen) is some(folds) and folds <= max_folds
    })

    for (max_states, max_tries) in [(1_000_000, default_max_tries), (20, 1000), (1_000_000, 20)] {
      is_ample = max_states > 20 and max_tries > 20
      limits = Limits { max_folds, max_states }
      chosen = choose(request, Allowance { slits: 2 }, limits, max_tries) catch e {
        is_unsure = e is NoSlits(refusal) and refusal.reached.any(limit => limit is not :folds)
        expect if is_unsure { not is_ample } else { first is none }
        if e is NoSlits(refusal) and refusal.reached.is_empty() {
          expect sights.all(seen => brute_force.fewest_folds(request, seen) is none)
        }

        _ = outcomes.add((none, is_unsure))
        continue
      }

      is_unsure = not chosen.doubts.is_empty()
      expect first is some(at) and if is_unsure { not is_ample } else { chosen.added == sets[at] }
      expect chosen.brief.sheet.slits == chosen.added and design.works(chosen.brief, chosen.design)
      _ = outcomes.add((chosen.added.size, is_unsure))
    }
  }

  // No design, and one with 0, 1 or 2 slits. All but the one with 0 can be unsure.
  expect outcomes.size == 7
}
