// Checks that each surface in a file pays for itself, given all the others.
//
// Writing the file again without each one would take too long when there are thousands. So this
// starts from what the writer really did, and prices again just the cells that would differ. It
// doesn't use the ledger, so that it would notice a mistake there or in the selection.
import ./cells { Cell, CellCoder }
import ./entropy { Meter }
import ./selection { Bill }
import ./survey { Survey }

// The bills ask for a ninth bit, which leaves room for the range coder's rounding.
const byte_bits = 8.0
const max_bill_error = 0.5

// What went into a vertex stream. `owners` and `cells` have an item for each position on the route.
pub data Receipt {
  patch_bits: List<F64>,  // How far each patch moved the encoder on.
  owners: List<u32?>,     // The patch that stores the point, if any does.
  cells: List<Cell>,
  coder: CellCoder,  // As it was after the last ordinary cell.
}

// There's a bill for each patch.
pub fn each_surface_pays(survey: Survey, take receipt: Receipt, bills: [Bill]) -> Bool {
  require bills.size == receipt.patch_bits.size

  for patch, positions in affected_positions(survey, receipt) {
    ordinary = cost_without(survey, edit receipt, u32(patch), positions)
    if not ordinary - receipt.patch_bits[patch] > byte_bits { return false }
    if not ordinary.is_near(bills[patch].ordinary, max_bill_error) { return false }
  }

  true
}

// For each patch, returns its own points and the ordinary ones that are predicted from them.
fn affected_positions(survey: Survey, receipt: Receipt) -> List<List<u32>> {
  var affected = List.filled(receipt.patch_bits.size, List<u32>())
  for at, gate in survey.route.gates {
    if receipt.owners[at] is some(owner) {
      affected[owner].push(u32(at))
      continue
    }

    for from in [gate.a, gate.b, gate.behind] {
      if from >= 0 and receipt.owners[from] is some(owner) and affected[owner].last() != u32(at) {
        affected[owner].push(u32(at))
      }
    }
  }

  affected
}

// Returns how many more bits the ordinary cells would take. It leaves the receipt as it was.
fn cost_without(survey: Survey, edit receipt: Receipt, patch: u32, affected: [u32]) -> F64 {
  gates = survey.route.gates
  var coder = copy receipt.coder, meter = Meter()
  meter.is_refunding = true
  for at in affected {
    if receipt.owners[at] is none { coder.put(edit meter, gates[at], receipt.cells, at) }
  }

  written = affected.map(at => receipt.cells[at])
  for at in affected {
    if receipt.owners[at] == patch { receipt.cells[at] = survey.cells[at] }
  }

  meter.is_refunding = false
  for at in affected { coder.put(edit meter, gates[at], receipt.cells, at) }
  for i, at in affected { receipt.cells[at] = written[i] }
  meter.bits()
}
