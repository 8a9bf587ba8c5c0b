// What came of accepting a calibration.
import ./ledger { Fate }
import ./moves { Move }
import ./night { Night }

// The losses that an acceptance's line can name. The first of them wins a tie.
const losses: List<Fate> = [:excluded, :dropped, :swamped, :uncalibrated, :drifted]

pub data Loss { fate: Fate, samples: Int }

// The samples are those since the calibration before.
pub data Outcome { banked: Int, largest_loss: Loss?, untaken: List<Move> }

// What comes of accepting the scan that's under review.
pub fn of_accepting(review: Night) -> Outcome {
  var accepted = copy review
  accepted.accept()
  rows = ledger.rows_of(accepted)
  visit = rows[(review.calibrations.last()?.end else 0)..]
  Outcome {
    banked: ledger.samples(visit, :usable),
    largest_loss: largest_loss(visit),
    untaken: moves.suggested(review),
  }
}

fn largest_loss(rows: [ledger.Row]) -> Loss? {
  var largest: Loss? = none
  for fate in losses {
    samples = ledger.samples(rows, fate)
    if samples > (largest?.samples else 0) { largest = Loss { fate, samples } }
  }

  largest
}
