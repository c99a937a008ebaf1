// Decides which surfaces pay for themselves, and which one stores each shared point.
import ./entropy { Meter }
import ./ledger { Ledger }
import ./patch { Patch }
import ./regions { Region }
import ./route { Walker }
import ./survey { Survey }

// Files are whole bytes, so a smaller saving might save nothing. The ninth bit covers the range
// coder's own rounding.
pub const min_saving = 9.0

// The bit that announces another patch.
const marker_bits = 1.0

// What a surface costs, and what its points would cost without it, all in bits.
pub data Bill { description: F64, positions: F64, ordinary: F64 }

fn Bill.cost(self) -> F64 { @description + @positions }
pub fn Bill.saving(self) -> F64 { @ordinary - @description - @positions }
fn Bill.pays(self) -> Bool { @saving() >= min_saving }

// The bill of a surface that isn't used is from when it was dropped.
pub data Trial { patch: Patch, triangle_count: Size, bill: Bill }

pub fn Trial.is_used(self) -> Bool { @bill.pays() }

// Returns the trials whose surfaces are used, in order.
pub fn used(trials: [Trial]) -> List<read Trial> {
  claim every trial in result {
    any given in trials { given.is_used() and identical(trial, given) }
  }

  var found = List<read Trial>()
  for trial in trials {
    if trial.is_used() { found.push(trial) }
  }

  found
}

pub fn try_surfaces(survey: Survey, regions: [Region]) -> List<Trial> {
  claim every trial in result { trial.patch.fits(survey) }
  claim every trial in result {
    if trial.is_used() { trial.patch.fits_copies(survey) }
  }

  var ledger = Ledger(survey), trials = trials_for(survey, regions)

  // A shared point goes to the surface that stores points most cheaply. So a bore keeps its rim,
  // and not the flat that it's drilled in.
  trials.sort_by(trial => trial.bill.cost() / F64(trial.patch.stored_count()))
  for edit trial in trials {
    trial.patch.give_up(point => not ledger.can_move(point))
    trial.bill = use_if_it_pays(trial.patch, edit ledger)
  }

  drop_unprofitable(edit trials, edit ledger)

  // Near copies come last, so that they only change a model that would leave one out of tolerance.
  repair_for_near_copies(survey, edit trials, edit ledger)
  trials
}

fn trials_for(survey: Survey, regions: [Region]) -> List<Trial> {
  claim every trial in result { trial.patch.fits(survey) }

  var region_of_triangle = List.filled(survey.topology.triangles.size, i32(-1))
  var walker = Walker(survey.topology), trials = List<Trial>()
  for number, region in regions {
    for triangle in region.triangles { region_of_triangle[triangle] = i32(number) }
    patch = Patch(
      survey,
      edit walker,
      region.shape,
      region.triangles[0],
      triangle => region_of_triangle[triangle] == number,
    ) else continue
    bill = bill_for(patch, ordinary: 0.0)
    trials.push(Trial { patch, triangle_count: region.triangles.size, bill })
  }

  trials
}

fn bill_for(patch: Patch, ordinary: F64) -> Bill {
  var description = Meter(), positions = Meter()
  patch.put_description(edit description)
  patch.put_cells(edit positions)
  Bill { description: marker_bits + description.bits(), positions: positions.bits(), ordinary }
}

fn use_if_it_pays(patch: Patch, edit ledger: Ledger) -> Bill {
  placed = patch.placed()
  bill = bill_for(patch, ordinary: ledger.move_to_surface(placed))
  if not bill.pays() { _ = ledger.move_back(placed) }
  bill
}

// The patches are as they were, and no surface has come into use.
spec fn only_dropped(before: [Trial], after: [Trial]) -> Bool {
  after.size == before.size and every at, trial in after {
    identical(trial.patch, before[at].patch) and if trial.is_used() { before[at].is_used() }
  }
}

// Brings the bill of each surface in use up to date, and drops any that no longer pays. Each one
// changes what the others save, so this goes on until each that's left pays, given the others.
fn drop_unprofitable(edit trials: [Trial], edit ledger: Ledger) {
  claim only_dropped(old trials, trials)

  var is_settled = false
  while not is_settled {
    is_settled = true
    for edit trial in trials {
      if not trial.is_used() { continue }
      placed = trial.patch.placed()
      trial.bill.ordinary = ledger.move_back(placed)
      if trial.bill.pays() { _ = ledger.move_to_surface(placed) } else { is_settled = false }
    }
  }
}

// Makes room for the near copies, and then keeps only the surfaces that are still worth having.
fn repair_for_near_copies(survey: Survey, edit trials: [Trial], edit ledger: Ledger) {
  claim every trial in trials {
    if trial.is_used() { trial.patch.fits_copies(survey) }
  }

  claim if every trial in old trials { trial.patch.fits(survey) } {
    every trial in trials { trial.patch.fits(survey) }
  }

  if not make_room_for_copies(survey, edit trials, edit ledger) { return }
  drop_unprofitable(edit trials, edit ledger)

  // Each of those that are left may pay given the others, though having none would be cheaper.
  if total_saving(trials, ledger) < min_saving { choose_again(edit trials, edit ledger) }
}

// Gives a point ordinary coordinates if its surface is too far from one of its near copies. Returns
// whether there was any such point.
fn make_room_for_copies(survey: Survey, edit trials: [Trial], edit ledger: Ledger) -> Bool {
  claim every trial in trials {
    if trial.is_used() { trial.patch.fits_copies(survey) }
  }

  claim if every trial in old trials { trial.patch.fits(survey) } {
    every trial in trials { trial.patch.fits(survey) }
  }

  var changed_any = false
  for edit trial in trials {
    if not trial.is_used() or trial.patch.fits_copies(survey) { continue }
    _ = ledger.move_back(trial.patch.placed())
    trial.patch.give_up_for_copies(survey)
    trial.bill = use_if_it_pays(trial.patch, edit ledger)
    changed_any = true
  }

  changed_any
}

// What the surfaces in use save, against having none.
fn total_saving(trials: [Trial], ledger: Ledger) -> F64 {
  ledger.bits_saved - used(trials).sum(trial => trial.bill.cost())
}

// Starts from no surfaces, and tries those that were in use. Each that's added saves `min_saving`,
// and dropping one later loses less than that, so any that remain pay together.
fn choose_again(edit trials: [Trial], edit ledger: Ledger) {
  claim only_dropped(old trials, trials)

  for trial in used(trials) { _ = ledger.move_back(trial.patch.placed()) }
  for edit trial in trials {
    if trial.is_used() { trial.bill = use_if_it_pays(trial.patch, edit ledger) }
  }

  drop_unprofitable(edit trials, edit ledger)
}
