// Turns a brief into printed pages, and a recipe for each picture.
import ./artwork { Artwork, Face, Pages, is_printed_at }
import ./brief { Brief, Picture }
import ./catalog { Catalog }
import ./matching { Choice, Matching }
import ./obstacles { Obstacle, has_no_misfit, is_first_misfit }
import ./paper { Paper }
import ./recipe { Recipe }
import ./search { Limits, Search, Stop }

pub const default_max_tries = 200_000_000

// The recipes are in the order of the brief's pictures. If `is_shortest`, every other design has a
// recipe that's as long as the longest here.
pub data Design { pages: Pages, recipes: List<Recipe>, is_shortest: Bool }

// Why a search ended without a design. Other slits might have one.
pub type NoDesign = no_outline(picture: Text, Stop) | always_conflicts(Stop) | out_of_tries

// It fails with an Obstacle before the search, or with a NoDesign after it.
pub fn design(brief: Brief, limits: Limits, max_tries: Size) -> Design {
  require not brief.pictures.is_empty()
  claim if succeeds { works(brief, result) }

  // Only pictures that differ are placed, and a copy gets the same recipe as its picture.
  claim before Catalog.new(placed) { placed.has_no_copies() }
  claim if succeeds {
    every i, picture in brief.pictures {
      every j in 0..i {
        if brief.pictures[j].fragments == picture.fragments {
          result.recipes[i] == result.recipes[j]
        }
      }
    }
  }

  // A refusal agrees with what was found. That the count of faces, the search and the matcher were
  // right is only tested.
  claim if fails Obstacle.too_many_fragments(needed) { needed > 2 * brief.sheet.size() }
  claim if fails NoDesign.no_outline(_, stop) {
    last Search.advance returned some(given) and given == stop
  }

  claim if fails NoDesign.always_conflicts(stop) {
    last Search.advance returned some(given) and given == stop
  }

  claim if fails NoDesign.always_conflicts(_) {
    not (last matching.choose returned :gave_up) and not (last matching.choose returned :found(_))
  }

  claim if fails NoDesign.out_of_tries { last matching.choose returned :gave_up }

  // If any picture fills the sheet without fitting it flat, there's no search, and the first of
  // them is the one refused.
  claim before Search.new { has_no_misfit(brief) }
  claim if fails Obstacle.fills_sheet(name, misfit) { is_first_misfit(brief, name, misfit) }

  (distinct, positions) = brief.without_copies()
  var found = design_distinct(distinct, limits, max_tries)
  found.recipes = positions.map(at => found.recipes[at])
  if not works(brief, found) { panic("the design doesn't work on the paper model") }
  found
}

// This and all that it calls only see a brief that has no copies.
fn design_distinct(brief: Brief, limits: Limits, max_tries: Size) -> Design {
  claim if fails Obstacle.too_many_fragments(needed) { needed > 2 * brief.sheet.size() }
  claim if fails Obstacle.fills_sheet(name, misfit) { is_first_misfit(brief, name, misfit) }

  catalog = Catalog(brief)
  obstacles.check(brief, matching.fewest_faces(catalog.needs()) + catalog.extra_faces())
  search_until_matched(brief, catalog, limits, max_tries)
}

// Searches one fold deeper at a time, until the pictures fit together. It goes deeper too if
// matching them takes more than `max_tries`, as that gets easier with more placements.
fn search_until_matched(
  brief: Brief,
  take catalog: Catalog,
  limits: Limits,
  max_tries: Size,
) -> Design {
  needs = catalog.needs()
  var search = Search(brief.sheet, limits), outcome = Matching.impossible
  loop {
    is_shortest = outcome is :impossible
    if catalog.add_newest(edit search, brief) {
      outcome = matching.choose(needs, catalog.listings(), max_tries)
    }

    if outcome is :found(choices) {
      (pages, recipes) = lay_out(brief, search, catalog, choices)
      return Design { pages, recipes, is_shortest }
    }

    stop = search.advance() else continue
    if catalog.entries.first_where(entry => not entry.has_outline) is some(unplaced) {
      fail NoDesign.no_outline(brief.pictures[unplaced.pictures[0]].name, stop)
    }

    fail if outcome is :gave_up { NoDesign.out_of_tries } else { NoDesign.always_conflicts(stop) }
  }
}

fn lay_out(
  brief: Brief,
  search: Search,
  catalog: Catalog,
  choices: [Choice],
) -> (Pages, List<Recipe>) {
  var artwork = Artwork(), recipes = List.filled(brief.pictures.size, Recipe {})
  if brief.mark is some(mark) {
    _ = artwork.assign(Face.with_mark(mark, brief.sheet), mark.fragment)  // It's the first.
  }

  for need, entry in catalog.entries {
    // Of pictures that could swap, the earlier in the brief gets the shorter recipe.
    chosen = choices.filter(choice => choice.need == need).map(choice => choice.placement).sorted()
    for i, picture in entry.pictures {
      (steps, stack, pose) = catalog.route(search, need, chosen[i])
      recipes[picture] = Recipe { steps, turns_over: pose.turns_over, turns: pose.turns }

      fragments = brief.pictures[picture].fragments
      for at, fragment in fragments.cells {
        (face, turns) = pose.showing(stack, at % fragments.width, at / fragments.width)
        if not artwork.assign(face, fragment.turned(turns)) { panic("matched placements conflict") }
      }
    }
  }

  (artwork.pages(brief.sheet, brief.pictures[0].resolution()), recipes)
}

// Whether every recipe can be followed on paper, and then shows its picture, pixel for pixel, on
// faces that are as scattered as the brief asks. Any mark has to be on the front, as it was drawn.
pub fn works(brief: Brief, candidate: Design) -> Bool {
  claim if result { candidate.recipes.size == brief.pictures.size }
  claim if result {
    every i, picture in brief.pictures {
      Paper.following(brief.sheet, candidate.recipes[i]) returns paper
        and paper.seen(candidate.pages) == picture.fragments
        and paper.patch_count() >= min(brief.scatter, picture.fragments.cells.size)
    }
  }

  claim if result and brief.mark is some(mark) {
    every y in 0..mark.fragment.height {
      every x in 0..mark.fragment.width {
        candidate.pages.front.at(
          mark.corner.x * mark.fragment.width + x,
          mark.corner.y * mark.fragment.height + y,
        ) == mark.fragment.at(x, y)
      }
    }
  }

  if brief.mark is some(mark)
      and not is_printed_at(candidate.pages.front, mark.corner, mark.fragment) {
    return false
  }

  if candidate.recipes.size != brief.pictures.size { return false }
  for i, picture in brief.pictures {
    if not shows(brief, candidate.pages, candidate.recipes[i], picture) { return false }
  }

  true
}

fn shows(brief: Brief, pages: Pages, recipe: Recipe, picture: Picture) -> Bool {
  paper = Paper.following(brief.sheet, recipe) catch _ { return false }
  paper.seen(pages) == picture.fragments
    and paper.patch_count() >= min(brief.scatter, picture.fragments.cells.size)
}
