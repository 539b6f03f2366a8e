// Chooses slits for a brief, by designing it afresh with each set of them until one works.
import ./brief { Brief }
import ./design { Design, NoDesign }
import ./search { Limits, Stop }
import ./sheet { Slit }
import ./slit_sets { SlitCount, SlitSets, Slitted }

pub type SheetCount = Int where it >= 1

pub const default_max_sheets = 2000

pub data Allowance { slits: SlitCount, sheets: SheetCount = default_max_sheets }

pub table Limit | option: Str {
  folds         | "--max-folds"
  states        | "--max-states"
  tries         | "--max-tries"
  sheets        | "--max-sheets"
}

// `brief` has the added slits after its own. If there are `doubts`, an earlier set was refused at
// those limits, and might have a design within --max-folds after all.
pub data Chosen { brief: Brief, added: List<Slit>, design: Design, doubts: Set<Limit> }

// If no limit was reached, then none of the allowed sets has a design.
pub data NoSlits { most: SlitCount, reached: Set<Limit> }

table limit_at(stop: Stop) -> Limit? {
  :exhausted   => none
  :fold_limit  => :folds
  :state_limit => :states
}

// The limit that a refusal names.
fn limit_of(reason: NoDesign) -> Limit? {
  match reason {
    :no_outline(_, stop) | :always_conflicts(stop) => limit_at(stop)
    :out_of_tries => :tries
  }
}

// Whether a refusal says that there's no design, because the search ended in this way.
spec fn ended_at(reason: NoDesign, stop: Stop) -> Bool {
  reason is :no_outline(_, given) | :always_conflicts(given) and given == stop
}

// No slit can change an Obstacle, so it fails with one at once. Otherwise it fails with NoSlits.
pub fn choose(brief: Brief, allowance: Allowance, limits: Limits, max_tries: Size) -> Chosen {
  require not brief.pictures.is_empty()

  // The design works on the brief's sheet with just the added slits, and those are allowed.
  claim if succeeds {
    design.works(result.brief, result.design)
      and identical(result.brief, Brief { ..brief, sheet: result.brief.sheet })
      and Slitted { sheet: result.brief.sheet, added: result.added }.comes_from(brief.sheet)
      and result.added.size <= allowance.slits
  }

  // Each set is designed as if it had been typed into the brief.
  claim before design.design(tried_brief, its_limits, its_tries) {
    last SlitSets.next returned some(given)
      and identical(tried_brief, Brief { ..brief, sheet: given.sheet })
      and its_limits == limits
      and its_tries == max_tries
  }

  // It stops at the first design, or at the limit on sheets.
  claim before design.design { not design.design returned _ }
  claim design.design.calls.size <= allowance.sheets

  // Unless there are doubts, each earlier set was searched as far as --max-folds allows.
  claim if succeeds and result.doubts.is_empty() {
    SlitSets.next.calls.size == design.design.calls.size and every design.design failed e {
      e is NoDesign(reason) and (ended_at(reason, :exhausted) or ended_at(reason, :fold_limit))
    }
  }

  // Unless a refusal names a limit, every set was searched to its end.
  claim if fails NoSlits(refusal) {
    not refusal.reached.is_empty()
      or (last SlitSets.next returned none
        and SlitSets.next.calls.size == design.design.calls.size + 1
        and not design.design returned _
        and every design.design failed e { e is NoDesign(reason) and ended_at(reason, :exhausted) })
  }

  var sets = SlitSets(brief.sheet, allowance.slits), trial = brief
  var reached = Set<Limit>(), tried = 0
  while sets.next() is some(slitted) {
    invariant every design.design failed e {
      e is NoDesign(reason)
        and (ended_at(reason, :exhausted)
          or (ended_at(reason, :fold_limit) and reached.has(:folds))
          or reached.has(:states)
          or reached.has(:tries))
    }

    if tried == allowance.sheets {
      _ = reached.add(:sheets)
      break
    }

    tried += 1
    trial.sheet = slitted.sheet
    found = design.design(trial, limits, max_tries) catch NoDesign(reason) {
      if limit_of(reason) is some(limit) { _ = reached.add(limit) }
      continue
    }

    _ = reached.swap_remove(:folds)
    return Chosen { brief: trial, added: slitted.added, design: found, doubts: reached }
  }

  fail NoSlits { most: allowance.slits, reached }
}
