// Decides which surfaces pay for themselves, and which one stores each shared point.
import ./entropy { Meter }
import ./ledger { Ledger }
import ./patch { Patch }
import ./regions { Region }
import ./route { Walker }
import ./survey { Survey }

// Files are whole bytes, so a smaller saving might save nothing. The ninth bit covers the range
// coder's own rounding.
pub const min_saving = 9.0

// The bit that announces another patch.
const marker_bits = 1.0

// What a surface costs, and what its points would cost without it, all in bits.
pub data Bill { description: F64, positions: F64, ordinary: F64 }

pub fn Bill.saving(self) -> F64 { @ordinary - @description - @positions }
pub fn Bill.pays(self) -> Bool { @saving() >= min_saving }

// A surface is used if its bill pays. The bill of one that isn't used is from when it was dropped.
pub data Trial { patch: Patch, triangle_count: Size, bill: Bill }

pub fn try_surfaces(survey: Survey, regions: [Region]) -> List<Trial> {
  claim every trial in result { trial.patch.fits(survey) }
  claim every trial in result {
    if trial.bill.pays() { trial.patch.fits_copies(survey) }
  }

  var ledger = Ledger(survey), trials = trials_for(survey, regions)

  // A shared point goes to the surface that stores points most cheaply. So a bore keeps its rim,
  // and not the flat that it's drilled in.
  trials.sort_by(
    trial => (trial.bill.description + trial.bill.positions) / F64(trial.patch.stored_count())
  )
  for edit trial in trials {
    trial.patch.give_up(point => not ledger.can_move(point))
    trial.bill = use_if_it_pays(trial.patch, edit ledger)
  }

  // Each surface changes what the others save, so go on until all that are left pay together.
  while drop_unprofitable(edit trials, edit ledger) {}

  // Near copies come last, so that they only change a model that would leave one out of tolerance.
  if make_room_for_copies(survey, edit trials, edit ledger) {
    while drop_unprofitable(edit trials, edit ledger) {}

    // Each of those that are left may pay given the others, though having none would be cheaper.
    if total_saving(trials, ledger) < min_saving {
      choose_again(edit trials, edit ledger)
      while drop_unprofitable(edit trials, edit ledger) {}
    }
  }

  trials
}

// What the surfaces in use save, against having none.
fn total_saving(trials: [Trial], ledger: Ledger) -> F64 {
  bills = trials.map(trial => trial.bill).filter(bill => bill.pays())
  ledger.bits_saved - bills.sum(bill => bill.description + bill.positions)
}

// Starts from no surfaces, and tries those that were in use. Each that's added saves `min_saving`,
// and dropping one later loses less than that, so any that remain pay together.
fn choose_again(edit trials: [Trial], edit ledger: Ledger) {
  claim trials.size == old trials.size and every at, trial in trials {
    identical(trial.patch, (old trials)[at].patch)
      and if trial.bill.pays() { (old trials)[at].bill.pays() }
  }

  for trial in trials {
    if trial.bill.pays() { _ = ledger.move_back(trial.patch.placed()) }
  }

  for edit trial in trials {
    if trial.bill.pays() { trial.bill = use_if_it_pays(trial.patch, edit ledger) }
  }
}

fn use_if_it_pays(patch: Patch, edit ledger: Ledger) -> Bill {
  placed = patch.placed()
  bill = bill_for(patch, ordinary: ledger.move_to_surface(placed))
  if not bill.pays() { _ = ledger.move_back(placed) }
  bill
}

// Gives a point ordinary coordinates if its surface is too far from one of its near copies. Returns
// whether there was any such point.
fn make_room_for_copies(survey: Survey, edit trials: [Trial], edit ledger: Ledger) -> Bool {
  claim every trial in trials {
    if trial.bill.pays() { trial.patch.fits_copies(survey) }
  }

  claim if every trial in old trials { trial.patch.fits(survey) } {
    every trial in trials { trial.patch.fits(survey) }
  }

  var changed_any = false
  for edit trial in trials {
    if not trial.bill.pays() or trial.patch.fits_copies(survey) { continue }
    _ = ledger.move_back(trial.patch.placed())
    trial.patch.give_up_for_copies(survey)
    trial.bill = use_if_it_pays(trial.patch, edit ledger)
    changed_any = true
  }

  changed_any
}

fn trials_for(survey: Survey, regions: [Region]) -> List<Trial> {
  claim every trial in result { trial.patch.fits(survey) }

  var region_of_triangle = List.filled(survey.topology.triangles.size, i32(-1))
  var walker = Walker(survey.topology), trials = List<Trial>()
  for number, region in regions {
    for triangle in region.triangles { region_of_triangle[triangle] = i32(number) }
    patch = Patch(
      survey,
      edit walker,
      region.shape,
      region.triangles[0],
      triangle => region_of_triangle[triangle] == number,
    ) else continue
    bill = bill_for(patch, ordinary: 0.0)
    trials.push(Trial { patch, triangle_count: region.triangles.size, bill })
  }

  trials
}

fn bill_for(patch: Patch, ordinary: F64) -> Bill {
  var description = Meter(), positions = Meter()
  patch.put_description(edit description)
  patch.put_cells(edit positions)
  Bill { description: marker_bits + description.bits(), positions: positions.bits(), ordinary }
}

// Brings the bill of each surface in use up to date. Returns whether any was dropped.
fn drop_unprofitable(edit trials: [Trial], edit ledger: Ledger) -> Bool {
  claim trials.size == old trials.size and every at, trial in trials {
    identical(trial.patch, (old trials)[at].patch)
      and if trial.bill.pays() { (old trials)[at].bill.pays() }
  }

  var dropped_any = false
  for edit trial in trials {
    if not trial.bill.pays() { continue }
    placed = trial.patch.placed()
    trial.bill.ordinary = ledger.move_back(placed)
    if trial.bill.pays() { _ = ledger.move_to_surface(placed) } else { dropped_any = true }
  }

  dropped_any
}
