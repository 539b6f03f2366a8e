import ./grid { Grid }
import ./samples
import ./search { Limits }

const tiny: Str = embed "../examples/tiny.fold"

test "pixels become runs of color, and blank faces get no ink" {
  drawn = painted(brief.parse(tiny), samples.drawing("rr#/  r"), 1, 2).into_text()
  expect drawn.contains("translate(100 200)")
  expect drawn.ends_with(
    "><path fill='#e63946' d='M0 0h2v1h-2zM2 1h1v1h-1z'/><path fill='#000000' d='M2 0h1v1h-1z'/></g>"
  )
}

test "the arrow points the way that the flap goes" {
  layers = Grid.filled_by(2, 2, (_, _) => 0)
  tips = recipe.Direction.all.map(
    toward => near_crease(Step { toward, swing: :forward, line: 1, layers }, 40, -28)
  )
  expect tips == ["140 -28", "60 -28", "-28 140", "-28 60"]
}

test "the page has the front with its slit, then the back, then a figure for each step and result" {
  request = brief.parse(tiny.replace("tee", "<b>"))
  found = design.design(request, Limits {}, 1000)
  page = render(request, found).into_text()
  sections = page.split_text("<section").map(section => copy section)
  expect sections[1].contains(painted(request, found.pages.front, 0, 0).text())
  expect sections[2].contains(painted(request, found.pages.back, 0, 0).text())
  expect sections[1].contains("M0 100L100 100") and not sections[2].contains("dasharray")
  expect sections[3..].map(section => section.count("<figure>")) == [2, 3]
  expect sections[4].contains("<h2>&lt;b&gt;</h2>")
}
