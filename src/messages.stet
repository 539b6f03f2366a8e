// The words for why a command stopped, refused or warned. A mistake in a brief is worded by
// brief.stet, as it's found.
import ./brief { Brief, BriefError }
import ./design { NoDesign }
import ./obstacles { Obstacle }
import ./search { Stop }
import ./slitting { Chosen, Limit, NoSlits }

pub const would_overwrite = "--html would overwrite the brief"
pub const no_pictures = "the brief has no pictures"

pub fn bad_brief(error: BriefError) -> Text { "line {error.line_number}: {error.message}" }

pub table count_ending(stop: Stop) -> Str {
  :exhausted   => "That is all of them."
  :fold_limit  => "Stopped at --max-folds."
  :state_limit => "Stopped at --max-states, so the last row may be incomplete."
}

table failure_ending(stop: Stop) -> Str {
  :exhausted   => "however the sheet is folded. Try --add-slits, or another size of sheet"
  :fold_limit  => "within --max-folds"
  :state_limit => "within --max-states"
}

fn the_pictures(request: Brief) -> Str {
  if request.mark is none { "the pictures" } else { "with the mark, the pictures" }
}

pub fn impossible(obstacle: Obstacle, request: Brief) -> Text {
  match obstacle {
    :too_many_fragments(needed) => "{the_pictures(request)} need at least {needed} faces, but the sheet has {2 * request.sheet.size()}"
    :fills_sheet(picture, misfit) => {
      demand = match misfit {
        :shape(width, height) => "as {width}x{height}"
        :scatter(patches) => "with scatter {patches}"
      }

      "{picture} has as many squares as the sheet, so it can't be shown {demand}, however the sheet is slit and folded"
    }
  }
}

pub fn no_design(reason: NoDesign, request: Brief) -> Text {
  match reason {
    :no_outline(picture, stop) => {
      scatter = if request.scatter > 1 { " with scatter {request.scatter}" } else { "" }
      "no packet has the outline of {picture}{scatter}, {failure_ending(stop)}"
    }
    :always_conflicts(stop) =>
      "{the_pictures(request)} conflict on some face, {failure_ending(stop)}"
    :out_of_tries =>
      "gave up fitting the pictures together at --max-tries, though a design may exist"
  }
}

fn options_for(limits: Set<Limit>) -> List<Str> {
  Limit.all.filter(limit => limits.has(limit)).map(limit => limit.option)
}

pub fn no_slits(refusal: NoSlits, request: Brief) -> Text {
  keeps = if request.sheet.kept.is_empty() { "" } else { " off the keep lines" }
  wanted = "design with up to {refusal.most.with_noun("added slit", "added slits")}{keeps}"
  if refusal.reached.is_empty() {
    "there is no {wanted}, however the sheet is slit and folded"
  } else {
    "found no {wanted}, within {options_for(refusal.reached).join(" and ")}"
  }
}

// These are in the order that they're printed.
pub fn warnings(chosen: Chosen) -> List<Text> {
  var lines = List<Text>()
  if not chosen.design.is_shortest { lines.push("a higher --max-tries might find fewer folds") }
  if not chosen.doubts.is_empty() {
    higher = options_for(chosen.doubts).join(" or ")
    lines.push("less cutting might do, with a higher {higher}")
  }

  if chosen.brief.mark is some(mark) and chosen.design.pages.is_misleading(mark.fragment) {
    lines.push(
      "the mark is upright in more than one way of holding the sheet, so draw a different one"
    )
  }

  lines
}
