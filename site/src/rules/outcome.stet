// What came of accepting a calibration.
import ./ledger { Fate }
import ./moves { Move }
import ./night { Night }

// The losses that an acceptance's line can name. The first of them wins a tie.
const losses: List<Fate> = [:excluded, :dropped, :swamped, :uncalibrated, :drifted]

pub data Loss { fate: Fate, samples: Int }

// The samples are those since the calibration before.
pub data Outcome { banked: Int, largest_loss: Loss?, untaken: List<Move> }

// What comes of accepting the scan that's under review.
pub fn of_accepting(review: Night) -> Outcome {
  var accepted = copy review
  accepted.accept()
  rows = ledger.rows_of(accepted)
  visit = rows[(review.calibrations.last()?.end else 0)..]
  Outcome {
    banked: ledger.usable(visit),
    largest_loss: largest_loss(visit),
    untaken: moves.suggested(review),
  }
}

fn largest_loss(rows: [ledger.Row]) -> Loss? {
  spec ranked = [Fate.excluded, :dropped, :swamped, :uncalibrated, :drifted]
  claim (result is none) == every fate in ranked { ledger.samples(rows, fate) <= 0 }
  claim if result is some(loss) {
    ranked.has(loss.fate)
      and loss.samples == ledger.samples(rows, loss.fate)
      and every fate in ranked { ledger.samples(rows, fate) <= loss.samples }
  }

  // The first of them wins a tie.
  claim if result is some(loss) {
    every place, fate in ranked {
      if fate == loss.fate {
        every earlier in 0..place { ledger.samples(rows, ranked[earlier]) < loss.samples }
      }
    }
  }

  var largest: Loss? = none
  for fate in losses {
    samples = ledger.samples(rows, fate)
    if samples > (largest?.samples else 0) { largest = Loss { fate, samples } }
  }

  largest
}
