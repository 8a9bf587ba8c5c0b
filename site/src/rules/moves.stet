// The things that an observer can do to a night.
import ./array { Channel, Dish, channels }
import ./diagnosis
import ./night { Night }

pub type Move =
  | calibrate
  | call_off
  | accept
  | exclude(Dish)
  | include(Dish)
  | drop(Channel)
  | restore(Channel)

// Whether the move could be made now, and would change something.
pub fn Move.is_possible(self, night: Night) -> Bool {
  match self {
    :calibrate => night.can_calibrate()
    :call_off => night.can_call_off()
    :accept => night.stage is :reviewing(_)
    :exclude(dish) => not night.is_over() and night.selection.has_dish(dish)
    :include(dish) => not night.is_over() and not night.selection.has_dish(dish)
    :drop(channel) => not night.is_over() and night.selection.has_channel(channel)
    :restore(channel) => not night.is_over() and not night.selection.has_channel(channel)
  }
}

// Works the night's own control for this move.
pub fn Move.apply(self, edit night: Night) {
  proved require @is_possible(night)

  // A move does what its name says, so none is logged that changed nothing.
  claim match self {
    :calibrate => old night.stage == :observing and night.stage == :leaving(0)
    :call_off =>
      old night.stage is :leaving(_) | :scanning(_) and night.stage is :returning(_) | :observing
    :accept => night.calibrations.size == old night.calibrations.size + 1
    :exclude(dish) => (old night.selection).has_dish(dish) and not night.selection.has_dish(dish)
    :include(dish) => not (old night.selection).has_dish(dish) and night.selection.has_dish(dish)
    :drop(channel) =>
      (old night.selection).has_channel(channel) and not night.selection.has_channel(channel)
    :restore(channel) =>
      not (old night.selection).has_channel(channel) and night.selection.has_channel(channel)
  }

  match self {
    :calibrate => night.calibrate()
    :call_off => night.call_off()
    :accept => night.accept()
    :exclude(dish) | :include(dish) => night.toggle_dish(dish)
    :drop(channel) | :restore(channel) => night.toggle_channel(channel)
  }
}

pub fn switch_of_dish(night: Night, dish: Dish) -> Move {
  if night.selection.has_dish(dish) { :exclude(dish) } else { :include(dish) }
}

pub fn switch_of_channel(night: Night, channel: Channel) -> Move {
  if night.selection.has_channel(channel) { :drop(channel) } else { :restore(channel) }
}

// The switches that the console suggests now, for dishes A to H and then channels 1 to 8.
pub fn suggested(night: Night) -> List<Move> {
  spec was = night.selection
  spec wanted = diagnosis.recommended(night)
  claim every move in result {
    match move {
      :calibrate | :call_off | :accept => false
      :exclude(dish) => was.has_dish(dish) and not wanted.has_dish(dish)
      :include(dish) => not was.has_dish(dish) and wanted.has_dish(dish)
      :drop(channel) => was.has_channel(channel) and not wanted.has_channel(channel)
      :restore(channel) => not was.has_channel(channel) and wanted.has_channel(channel)
    }
  }

  claim every dish: Dish {
    if was.has_dish(dish) != wanted.has_dish(dish) { result.has(switch_of_dish(night, dish)) }
  }

  claim every channel: Channel {
    if was.has_channel(channel) != wanted.has_channel(channel) {
      result.has(switch_of_channel(night, channel))
    }
  }

  (now, advised) = (night.selection, diagnosis.recommended(night))
  dishes = Dish.all.filter(dish => now.has_dish(dish) != advised.has_dish(dish))
  changed = channels.filter(channel => now.has_channel(channel) != advised.has_channel(channel))
  dishes.map(dish => switch_of_dish(night, dish))
    + changed.map(channel => switch_of_channel(night, channel))
}
