// Chooses slits for a brief, by designing it afresh with each set of them until one works.
import ./brief { Brief }
import ./design { Design, NoDesign }
import ./search { Limits, Stop }
import ./sheet { Slit }
import ./slit_sets { SlitCount, SlitSets }

pub type SheetCount = Int where it >= 1

pub const default_max_sheets = 2000

pub data Allowance { slits: SlitCount, sheets: SheetCount = default_max_sheets }

pub table Limit | option: Str {
  folds         | "--max-folds"
  states        | "--max-states"
  tries         | "--max-tries"
  sheets        | "--max-sheets"
}

// `brief` has the added slits after its own. If there are `doubts`, an earlier set was refused at
// those limits, and might have a design within --max-folds after all.
pub data Chosen { brief: Brief, added: List<Slit>, design: Design, doubts: Set<Limit> }

// If no limit was reached, then none of the allowed sets has a design.
pub data NoSlits { reached: Set<Limit> }

table limit_at(stop: Stop) -> Limit? {
  :exhausted   => none
  :fold_limit  => :folds
  :state_limit => :states
}

// The limit that a refusal names.
fn limit_of(reason: NoDesign) -> Limit? {
  match reason {
    :too_many_fragments(_) => none
    :no_outline(_, stop) | :always_conflicts(stop) => limit_at(stop)
    :out_of_tries => :tries
  }
}

// It only fails with a NoDesign if the pictures need too many faces, which no slit can change.
pub fn choose(brief: Brief, allowance: Allowance, limits: Limits, max_tries: Size) -> Chosen {
  require not brief.pictures.is_empty()

  var sets = SlitSets(brief.sheet, allowance.slits), trial = brief
  var reached = Set<Limit>(), tried = 0
  while sets.next() is some(slitted) {
    if tried == allowance.sheets {
      _ = reached.add(:sheets)
      break
    }

    tried += 1
    trial.sheet = slitted.sheet
    found = design.design(trial, limits, max_tries) catch reason {
      if reason is :too_many_fragments(_) { fail reason }
      if limit_of(reason) is some(limit) { _ = reached.add(limit) }
      continue
    }

    _ = reached.swap_remove(:folds)
    return Chosen { brief: trial, added: slitted.added, design: found, doubts: reached }
  }

  fail NoSlits { reached }
}
