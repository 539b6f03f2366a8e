import random
import ./artwork { blank }
import ./brief { SheetMark }
import ./brute_force
import ./grid { Grid, Point }
import ./recipe { Step }
import ./samples {
  brief_of, drawing, random_sheet, shown_pictures, strip_picture, uncut, with_random_mark,
}

fn designed(brief: Brief) -> Design { design(brief, Limits {}, default_max_tries) }

// With few colors, many fragments are equal or symmetric.
test "pictures that some sheet shows are designed, with no more folds than it took" (seed: u64) {
  var rng = random.new(seed)
  sheet = random_sheet(edit rng, 9)
  (pictures, longest) = shown_pictures(edit rng, sheet, each(2, 200))
  found = designed(brief_of(sheet, pictures))
  expect found.is_shortest and found.recipes.all(recipe => recipe.steps.size <= longest)
}

// Returns how many of the briefs have a design, once it has compared each with brute force.
fn count_designs(briefs: [Brief], sights: Map<brute_force.Sight, Int>) -> Int {
  var found = 0
  for brief in briefs {
    expected = brute_force.fewest_folds(brief, sights)
    made = designed(brief) catch reason {
      expect expected is none and reason is not :out_of_tries
      continue
    }

    expect made.is_shortest and made.recipes.map(recipe => Int(recipe.steps.size)).max() == expected
    found += 1
  }

  found
}

test "it finds a design just when brute force does, and with as few folds" {
  set_time_limit(120s)
  number = each(0..brute_force.small_sheets().size)
  sheet = brute_force.small_sheets()[number]
  sights = brute_force.sights_of(sheet)
  var rng = random.new(u64(number))
  briefs = List.filled_by(60, _ => {
    pictures = samples.random_pictures(edit rng, sheet, samples.crowded)
    brief_of(sheet, pictures, scatter: 1 + rng.below(3))
  })

  expect 5 < count_designs(briefs, sights) < 55

  marked = (briefs + briefs).map(brief => with_random_mark(edit rng, brief))
  expect 5 < count_designs(marked, sights) < 110
}

fn four_pairs() -> List<Picture> {
  ["ab", "cd", "ef", "gh"].map(name => strip_picture(name, [name[..1], name[1..]]))
}

test "pictures can fill every face, and no more" {
  pages = designed(brief_of(uncut(2, 2), four_pairs())).pages
  expect not pages.front.cells.has(blank) and not pages.back.cells.has(blank)
  expect designed(
    brief_of(uncut(2, 2), four_pairs() + [strip_picture("i", ["i"])])
  ) fails :too_many_fragments(9)
  expect designed(brief_of(uncut(2, 2), four_pairs() + [strip_picture("a", ["a"])])).recipes.size
    == 5
}

fn marked(brief: Brief, x: Int, y: Int, pixels: Str) -> Brief {
  Brief { ..brief, mark: SheetMark { corner: Point { x, y }, fragment: drawing(pixels) } }
}

test "the mark takes a face, unless a picture can share it" {
  full = brief_of(uncut(2, 2), four_pairs())
  expect designed(marked(full, 1, 0, "m")) fails :too_many_fragments(9)
  expect designed(marked(full, 1, 0, "g")).pages.front.at(1, 0) == 'g'
}

test "a picture shares the mark's face only if it can be held the mark's way up" {
  row = ["ab/cd", "ef/gh"]
  full =
    brief_of(uncut(2, 1), [strip_picture("one", row), strip_picture("two", ["ii/ii", "jj/jj"])])
  expect designed(marked(full, 0, 0, "ab/cd")).pages.front == drawing("abef/cdgh")
  expect designed(marked(full, 1, 0, "dc/ba")).pages.front == drawing("hgdc/feba")
  expect designed(marked(full, 1, 0, each("ab/cd", "ca/db"))) fails :always_conflicts(:exhausted)
}

// The search is cut short before it finds any mirror image that's clear of the mark.
test "if the mark is in the way of every placement, that's a conflict and not a missing outline" {
  slits = "slit 1,0 1,1\nslit 4,0 4,1\nslit 2,3 2,4"
  plain = brief.parse("sheet 5x5\n{slits}\nscatter 8\npicture p 3x3\n...\n...\n...")
  limits = Limits { max_states: 37_306 }
  expect design(plain, limits, default_max_tries).pages.front.at(2, 0) == '.'
  expect design(marked(plain, 2, 0, "#"), limits, default_max_tries) fails :always_conflicts(
    :state_limit
  )
}

test "the final check rejects a mark that's missing, moved or turned" {
  plain = brief_of(uncut(3, 2), [strip_picture("dot", ["ab/cd"])])
  good = designed(marked(plain, 2, 1, "mn/op"))
  expect works(marked(plain, 2, 1, "mn/op"), good)
  expect not works(marked(plain, 2, 1, "mn/op"), designed(plain))
  expect not works(each(marked(plain, 0, 1, "mn/op"), marked(plain, 2, 1, "po/nm")), good)
}

test "it says why there's no design" {
  expect designed(brief_of(uncut(2, 2), [
    strip_picture("long", ["a", "b", "c"]),
  ])) fails :no_outline("long", :exhausted)
  expect design(
    brief_of(uncut(2, 2), [strip_picture("dot", ["a"])]),
    Limits { max_folds: 1 },
    100,
  ) fails :no_outline("dot", :fold_limit)
  expect design(brief_of(uncut(2, 2), four_pairs()), Limits {}, 1) fails :out_of_tries

  // Each takes a whole side of the strip, although they have the same fragments.
  orders =
    ["abc", "bca", "cab"].map(name => strip_picture(name, [name[..1], name[1..2], name[2..]]))
  expect designed(brief_of(uncut(3, 1), orders)) fails :always_conflicts(:exhausted)
}

test "the final check rejects a wrong recipe or a wrong page" {
  brief = brief_of(uncut(2, 2), [strip_picture("pair", ["ab/cd", "ef/gh"])])
  good = designed(brief)
  recipe = good.recipes[0]
  step = recipe.steps[0]
  corner = Grid.filled_by(2, 2, (x, y) => step.layers.at(x, y) * Int(x == y))
  wrong = each(
    Recipe { ..recipe, turns: (recipe.turns + 2) % 4 },
    Recipe { ..recipe, turns_over: not recipe.turns_over },
    Recipe { ..recipe, steps: [] },
    Recipe { ..recipe, steps: [Step { ..step, layers: corner }] },
  )

  expect not works(brief, Design { ..good, recipes: [wrong] })
  expect not works(brief, Design { ..good, recipes: [] })
  mirrored = Pages { front: good.pages.front.mirrored(), back: good.pages.back.mirrored() }
  expect not works(brief, Design { ..good, pages: mirrored })
}

test "scatter keeps a picture from being printed in one piece" {
  whole = brief_of(uncut(4, 1), [strip_picture("pair", ["a", "b"]), strip_picture("dot", ["c"])])
  scatter = each(1, 2, 64)
  pages = designed(Brief { ..whole, scatter }).pages
  is_whole =
    [pages.front, pages.back].any(page => page.cells.contains("ab") or page.cells.contains("ba"))
  expect is_whole == (scatter == 1)
}

test "the final check rejects a picture that's printed in too few patches" {
  whole = brief_of(uncut(4, 1), [strip_picture("row", ["a", "b", "c", "d"])])
  flat = designed(whole)
  expect works(whole, flat) and not works(Brief { ..whole, scatter: 2 }, flat)

  // Two squares can't be in more than two patches.
  pair = brief_of(uncut(4, 1), [strip_picture("pair", ["a", "b"])], scatter: 3)
  expect works(pair, designed(pair)) and not works(pair, designed(Brief { ..pair, scatter: 1 }))
}
