// What came of accepting a calibration.
import ./ledger { Fate }
import ./moves { Move }
import ./night { Night }

// The losses that an acceptance's line can name. The first of them wins a tie.
const losses: List<Fate> = [:excluded, :dropped, :swamped, :uncalibrated, :drifted]

pub data Loss { fate: Fate, samples: Int }

// The samples are those since the calibration before.
pub data Outcome { banked: Int, largest_loss: Loss?, untaken: List<Move> }

// What comes of accepting the scan that's under review.
pub fn of_accepting(review: Night) -> Outcome {
  visit = visit_once_accepted(review)
  Outcome {
    banked: ledger.usable(visit),
    largest_loss: largest_loss(visit),
    untaken: moves.suggested(review),
  }
}

// Just the outcome's `banked`, which is quicker.
pub fn banked_by_accepting(review: Night) -> Int { ledger.usable(visit_once_accepted(review)) }

// The rows since the calibration before, as they'll stand when the scan has been accepted.
fn visit_once_accepted(review: Night) -> List<ledger.Row> {
  var accepted = copy review
  accepted.accept()
  var rows = ledger.rows_of(accepted)
  rows.remove_range(0, review.calibrations.last()?.end else 0)
  rows
}

fn largest_loss(rows: [ledger.Row]) -> Loss? {
  spec ranked = [Fate.excluded, :dropped, :swamped, :uncalibrated, :drifted]
  claim (result is none) == every fate in ranked { ledger.samples(rows, fate) <= 0 }
  claim if result is some(loss) {
    ranked.has(loss.fate)
      and loss.samples == ledger.samples(rows, loss.fate)
      and every fate in ranked { ledger.samples(rows, fate) <= loss.samples }
  }

  // The first of them wins a tie.
  claim if result is some(loss) {
    every place, fate in ranked {
      if fate == loss.fate {
        every earlier in 0..place { ledger.samples(rows, ranked[earlier]) < loss.samples }
      }
    }
  }

  var largest: Loss? = none
  for fate in losses {
    samples = ledger.samples(rows, fate)
    if samples > (largest?.samples else 0) { largest = Loss { fate, samples } }
  }

  largest
}
