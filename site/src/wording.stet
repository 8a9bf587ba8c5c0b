// The console's advice and its figures, in words.
import ./rules/advice
import ./rules/array { channel_name }
import ./rules/calibration { Calibration }
import ./rules/diagnosis
import ./rules/ledger { Fate, samples_a_minute }
import ./rules/moves { Move }
import ./rules/night { Night, last_call }
import ./rules/programs { clock_time }
import ./rules/schedule

// Samples are shown as the minutes that the whole array would take to collect them.
pub fn minutes(samples: Int) -> Text { (F64(samples) / F64(samples_a_minute)).to_fixed(1) }

pub table reason(fate: Fate) -> Str {
  :usable       => "On the target, between two good calibrations of both dishes"
  :waiting      => "It will count if a good calibration follows in time"
  :turning      => "Between the target and the calibrator"
  :calibrating  => "Measuring the dishes' errors"
  :excluded     => "Pairs that contained an excluded dish"
  :dropped      => "Channels that were left out"
  :swamped      => "Minutes in which a noisy channel was left in"
  :uncalibrated => "The calibration before or after wasn't good for both dishes"
  :drifted      => "The pair moved more than 60° between its calibrations"
}

pub fn activity(night: Night) -> Str {
  if night.is_over() { return "Dawn" }
  match night.stage {
    :scanning(_) | :reviewing(_) => "On the calibrator"
    :returning(_) => "Turning to the target"
    :observing => "On the target"
    :leaving(_) => "Turning to the calibrator"
  }
}

pub fn move(made: Move) -> Text {
  match made {
    :calibrate => "Calibrate"
    :call_off => "Call off"
    :accept => "Accept"
    :exclude(dish) => "Exclude dish {dish.letter}"
    :include(dish) => "Bring back dish {dish.letter}"
    :drop(channel) => "Drop channel {channel_name(channel)}"
    :restore(channel) => "Restore channel {channel_name(channel)}"
  }
}

pub type Tone = calm | good | urgent

pub data Message { tone: Tone = :calm, headline: Text, detail: Text }

const nothing_counts =
  "No pair in use has a good calibration behind it, so none of this data can count."

pub fn message(night: Night) -> Message {
  if night.draft() is some(draft) { return review(draft) }
  match night.stage {
    :scanning(_) if night.now() == 0 => Message {
      headline: "Keep eight dishes in step until dawn",
      detail: "The air pulls their signals apart. Data counts only between two good calibrations,"
        + " and each one takes seven minutes from the target.",
    }
    :scanning(_) | :reviewing(_) => Message {
      headline: "Measuring every pair",
      detail: "The calibrator is a known point of light, so any difference between two dishes is error.",
    }
    :leaving(_) => Message {
      headline: "Leaving the target",
      detail: "Nothing is collected during a turn.",
    }
    :returning(_) | :observing => plan(night)
  }
}

fn review(draft: Calibration) -> Message {
  good = draft.good_dishes().size
  in_use = draft.selection.dishes().size
  if draft.is_good_for_all() {
    return Message {
      tone: :good,
      headline: "Good calibration for {good} dishes",
      detail: "Every pair in use held steady.",
    }
  }

  Message {
    tone: :urgent,
    headline: if good == 0 {
      "This calibration is bad"
    } else {
      "Good for only {good} of {in_use} dishes"
    },
    detail: "A bad calibration loses the data on both sides of it. You can mend it before you accept it.",
  }
}

fn plan(night: Night) -> Message {
  due = schedule.next_calibration(night) else return Message {
    headline: "No time for another calibration",
    detail: "Whatever is collected from now until dawn won't count.",
  }

  if night.stage == :observing and due == night.now() { return call_to_calibrate(night) }
  if not advice.channels_to_drop(night).is_empty() {
    return Message {
      tone: :urgent,
      headline: "Interference in the band",
      detail: "One noisy channel drowns the other seven for as long as it's left in.",
    }
  }

  Message {
    headline: "Calibrate at {clock_time(due)}, in {due - night.now()} min",
    detail: if due == last_call {
      "That's the last call before dawn."
    } else {
      reason_not_to_wait(night)
        else "Stay longer and you collect more, but pairs that drift past 60° are lost."
    },
  }
}

fn call_to_calibrate(night: Night) -> Message {
  if night.now() == last_call {
    return Message {
      tone: :urgent,
      headline: "Last call: calibrate now",
      detail: "A minute later, dawn would cut the scan short, and the data since the last one would be lost.",
    }
  }

  Message {
    tone: :urgent,
    headline: "Time to calibrate",
    detail: if schedule.is_anchored(night) {
      reason_not_to_wait(night)
        else "The drift goes on during the turn and the scan, and the longest pairs go first."
    } else {
      nothing_counts
    },
  }
}

fn reason_not_to_wait(night: Night) -> Text? {
  if schedule.is_poorly_anchored(night) { uncalibrated_caution(night) } else { none }
}

// Warns of the data that this visit is going to lose, unless the card's reason already does.
pub fn cautions(night: Night) -> List<Text> {
  if night.stage is not :returning(_) | :observing { return [] }
  detail = message(night).detail
  [uncalibrated_caution(night), drift_caution(night)]
    .filter_map(line => line)
    .filter(line => line != detail)
}

fn uncalibrated_caution(night: Night) -> Text? {
  letters = advice.uncalibrated_dishes(night).map(dish => dish.letter)
  final = try letters.last()
  if not schedule.is_anchored(night) { return nothing_counts }
  whose = if letters.size == 1 {
    "dish {final}, so its"
  } else {
    "dishes {letters[..letters.size - 1].join(", ")} and {final}, so their"
  }

  "The last calibration wasn't good for {whose} data can't count until one is."
}

fn drift_caution(night: Night) -> Text? {
  if not schedule.gives_up_pairs(night) { return none }
  is_due = schedule.next_calibration(night) == night.now()
  why = if is_due { "" } else { ", since leaving sooner would bank less" }
  "The plan expects to give up the longest pairs{why}."
}

// A line for each switch that the console suggests. Unlike the log, the card puts what's losing
// data before what could come back.
pub fn suggestions(night: Night) -> List<Text> {
  moves.suggested(night)
    .sorted_by(switch => switch is :include(_) | :restore(_))
    .map(switch => "{move(switch)}: {evidence(switch, night)}.")
}

fn evidence(switch: Move, night: Night) -> Text {
  match switch {
    :exclude(dish) if night.stage is :reviewing(scan) =>
      "it's unsteady in {diagnosis.shaky_pair_count(scan, dish)} of its 7 pairs"
    :drop(_) => "it's noisy"
    :include(_) => "it's steady enough"
    :restore(_) => "it's quiet"
    else => panic("only a switch is suggested, and a dish's only in a review")
  }
}
