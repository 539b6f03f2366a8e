import ./artwork { Pages }
import ./grid { Grid }
import ./paper { Paper }
import ./printout { printed_side, read_ending }
import ./recipe { Direction, Recipe }
import ./samples { garden, uncut_garden }
import ./search { Limits }
import ./slitting { Allowance }

fn read_step(sentence: Str, drawn: [Str]) -> Step {
  toward: Direction = match sentence.cut(',').1 else "" {
    " from left to right." => :right
    " from right to left." => :left
    " from top to bottom." => :down
    " from bottom to top." => :up
    else => panic("it ends with a direction")
  }

  line = drawn.find_where(row => row.has('-'))
    else drawn[0].words().list().find("|")
    else panic("it has a crease")
  rows = drawn
    .filter(row => not row.has('-'))
    .map(row => row.replace(".", "0").words().filter_map(word => word.to_int()))
  layers = Grid.filled_by(rows[0].size, rows.size, (x, y) => rows[y][x])
  Step {
    toward,
    swing: if sentence.contains("toward you") { :forward } else { :backward },
    line,
    layers,
  }
}

fn read_recipe(paragraph: Str) -> Recipe {
  lines = paragraph.lines()
  var recipe = read_ending(lines[lines.size - 1].trim())
  for i, line in lines {
    if not line.contains(". Fold") { continue }
    size =
      lines[i + 1..].find_where(row => not row.starts_with("    ")) else panic("it ends with Done")
    recipe.steps.push(read_step(line, lines[i + 1..i + 1 + size]))
  }

  recipe
}

test "someone who has only the printed text can fold each picture" {
  request = brief.parse(garden)
  paragraphs = render(request, design.design(request, Limits {}, 1_000_000))
    .split_text("\n\n")
    .map(part => copy part)
  pages = Pages { front: printed_side(paragraphs[0]), back: printed_side(paragraphs[1]) }
  for i, picture in request.pictures {
    expect paragraphs[3 + i].starts_with(picture.name)
    expect Paper.following(request.sheet, read_recipe(paragraphs[3 + i])).seen(pages)
      == picture.fragments
  }
}

test "so can someone who cuts just the slits that it adds" {
  request = brief.parse(uncut_garden)
  chosen = slitting.choose(request, Allowance { slits: 1 }, Limits { max_states: 20_000 }, 100_000)
  paragraphs = (added_slits(chosen.added) + render(chosen.brief, chosen.design)).split_text("\n\n")
    .map(part => copy part)
  sheet = brief.parse(paragraphs[0].replace("Added slits", "sheet 4x4")).sheet
  pages = Pages { front: printed_side(paragraphs[1]), back: printed_side(paragraphs[2]) }
  for i, picture in request.pictures {
    expect Paper.following(sheet, read_recipe(paragraphs[4 + i])).seen(pages) == picture.fragments
  }
}

test "every kind of step reads back, even with its crease on an edge" {
  layers = Grid.filled_by(2, 2, (x, y) => 11 * x + y)
  step = Step {
    toward: each(Direction.all),
    swing: each(recipe.Swing.all),
    line: each(0..3),
    layers,
  }

  drawn = diagram(step)
  expect read_step(step.sentence(), drawn.lines()) == step
}

test "every ending reads back" {
  ending = Recipe { turns_over: each(false, true), turns: each(0..4) }
  expect read_recipe(ending.last_sentence()) == ending
}
