// The console's advice and its figures, in words.
import ./rules/advice
import ./rules/array { channel_name }
import ./rules/calibration { Calibration }
import ./rules/diagnosis
import ./rules/ledger { Fate, samples_a_minute }
import ./rules/moves { Move }
import ./rules/night { Night, last_call }
import ./rules/programs { clock_time }
import ./rules/schedule

// Samples are shown as the minutes that the whole array would take to collect them.
pub fn minutes(samples: Int) -> Text { (F64(samples) / F64(samples_a_minute)).to_fixed(1) }

pub table reason(fate: Fate) -> Str {
  :usable       => "On the target, between two good calibrations of both dishes"
  :waiting      => "It will count if a good calibration follows in time"
  :turning      => "Between the target and the calibrator"
  :calibrating  => "Measuring the dishes' errors"
  :excluded     => "Pairs that contained an excluded dish"
  :dropped      => "Channels that were left out"
  :swamped      => "Minutes in which a noisy channel was left in"
  :uncalibrated => "The calibration before or after wasn't good for both dishes"
  :drifted      => "The pair moved more than 60° between its calibrations"
}

pub fn activity(night: Night) -> Str {
  if night.is_over() { return "Dawn" }
  match night.stage {
    :scanning(_) | :reviewing(_) => "On the calibrator"
    :returning(_) => "Turning to the target"
    :observing => "On the target"
    :leaving(_) => "Turning to the calibrator"
  }
}

pub fn move(made: Move) -> Text {
  match made {
    :calibrate => "Calibrate"
    :call_off => "Call off"
    :accept => "Accept"
    :exclude(dish) => "Exclude dish {dish.letter}"
    :include(dish) => "Bring back dish {dish.letter}"
    :drop(channel) => "Drop channel {channel_name(channel)}"
    :restore(channel) => "Restore channel {channel_name(channel)}"
  }
}

pub type Tone = calm | good | urgent

// The detail is the card's reason. The cautions warn of any other data that this visit is going to
// lose.
pub data Message { tone: Tone = :calm, headline: Text, detail: Text, cautions: List<Text> = [] }

pub fn message(night: Night) -> Message {
  if night.draft() is some(draft) { return review(draft) }
  match night.stage {
    :scanning(_) if night.now() == 0 => Message {
      headline: "Keep eight dishes in step until dawn",
      detail: "The air pulls their signals apart. Data counts only between two good calibrations,"
        + " and each one takes seven minutes from the target.",
    }
    :scanning(_) | :reviewing(_) => Message {
      headline: "Measuring every pair",
      detail: "The calibrator is a known point of light, so any difference between two dishes is error.",
    }
    :leaving(_) => Message {
      headline: "Leaving the target",
      detail: "Nothing is collected during a turn.",
    }
    :returning(_) | :observing => plan(night)
  }
}

fn review(draft: Calibration) -> Message {
  good = draft.good_dishes().size
  in_use = draft.selection.dishes().size
  if draft.is_good_for_all() {
    return Message {
      tone: :good,
      headline: "Good calibration for {good} dishes",
      detail: "Every pair in use held steady.",
    }
  }

  Message {
    tone: :urgent,
    headline: if good == 0 {
      "This calibration is bad"
    } else {
      "Good for only {good} of {in_use} dishes"
    },
    detail: "A bad calibration loses the data on both sides of it. You can mend it before you accept it.",
  }
}

// How things stand on the target, or on the way to it.
type Situation =
  | too_late
  | last_call
  | due_for_uncalibrated_pairs
  | due_for_drift
  | interference
  | staying_until_last_call
  | due_on_arrival(Int)
  | staying_until(Int)

fn situation(night: Night) -> Situation {
  due = schedule.next_calibration(night) else return :too_late
  if night.stage == :observing and due == night.now() {
    if due == last_call { return :last_call }
    can_count = schedule.is_anchored(night) and not schedule.is_poorly_anchored(night)
    return if can_count { :due_for_drift } else { :due_for_uncalibrated_pairs }
  }

  if not advice.channels_to_drop(night).is_empty() { return :interference }
  if due == last_call { return :staying_until_last_call }
  if schedule.is_poorly_anchored(night) { :due_on_arrival(due) } else { :staying_until(due) }
}

// Where what's uncalibrated is the reason, it isn't a caution too.
fn plan(night: Night) -> Message {
  match situation(night) {
    :too_late => Message {
      headline: "No time for another calibration",
      detail: "Whatever is collected from now until dawn won't count.",
      cautions: uncalibrated_caution(night),
    }
    :last_call => Message {
      tone: :urgent,
      headline: "Last call: calibrate now",
      detail: "A minute later, dawn would cut the scan short, and the data since the last one would be lost.",
      cautions: uncalibrated_caution(night) + drift_caution(night),
    }
    :due_for_uncalibrated_pairs => Message {
      tone: :urgent,
      headline: "Time to calibrate",
      detail: what_is_uncalibrated(night),
      cautions: drift_caution(night),
    }
    :due_for_drift => Message {
      tone: :urgent,
      headline: "Time to calibrate",
      detail: "The drift goes on during the turn and the scan, and the longest pairs go first.",
      cautions: uncalibrated_caution(night) + drift_caution(night),
    }
    :interference => Message {
      tone: :urgent,
      headline: "Interference in the band",
      detail: "One noisy channel drowns the other seven for as long as it's left in.",
      cautions: uncalibrated_caution(night) + drift_caution(night),
    }
    :staying_until_last_call => Message {
      headline: calibrate_at(last_call, night),
      detail: "That's the last call before dawn.",
      cautions: uncalibrated_caution(night) + drift_caution(night),
    }
    :due_on_arrival(due) => Message {
      headline: calibrate_at(due, night),
      detail: what_is_uncalibrated(night),
      cautions: drift_caution(night),
    }
    :staying_until(due) => Message {
      headline: calibrate_at(due, night),
      detail: "Stay longer and you collect more, but pairs that drift past 60° are lost.",
      cautions: uncalibrated_caution(night) + drift_caution(night),
    }
  }
}

fn calibrate_at(due: Int, night: Night) -> Text {
  "Calibrate at {clock_time(due)}, in {due - night.now()} min"
}

fn what_is_uncalibrated(night: Night) -> Text {
  if not schedule.is_anchored(night) {
    return "No pair in use has a good calibration behind it, so none of this data can count."
  }

  letters = advice.uncalibrated_dishes(night).map(dish => dish.letter)
  final = letters.last() else panic("an uncalibrated pair has an uncalibrated dish")
  whose = if letters.size == 1 {
    "dish {final}, so its"
  } else {
    "dishes {letters[..letters.size - 1].join(", ")} and {final}, so their"
  }

  "The last calibration wasn't good for {whose} data can't count until one is."
}

fn uncalibrated_caution(night: Night) -> List<Text> {
  if advice.uncalibrated_dishes(night).is_empty() { [] } else { [what_is_uncalibrated(night)] }
}

fn drift_caution(night: Night) -> List<Text> {
  if not schedule.gives_up_pairs(night) { return [] }
  is_due = schedule.next_calibration(night) == night.now()
  why = if is_due { "" } else { ", since leaving sooner would bank less" }
  ["The plan expects to give up the longest pairs{why}."]
}

// A line for each switch that the console suggests. Unlike the log, the card puts what's losing
// data before what could come back.
pub fn suggestions(night: Night) -> List<Text> {
  moves.suggested(night)
    .sorted_by(switch => switch is :include(_) | :restore(_))
    .map(switch => "{move(switch)}: {evidence(switch, night)}.")
}

fn evidence(switch: Move, night: Night) -> Text {
  match switch {
    :exclude(dish) if night.stage is :reviewing(scan) =>
      "it's unsteady in {diagnosis.shaky_pair_count(scan, dish)} of its 7 pairs"
    :drop(_) => "it's noisy"
    :include(_) => "it's steady enough"
    :restore(_) => "it's quiet"
    else => panic("only a switch is suggested, and a dish's only in a review")
  }
}
