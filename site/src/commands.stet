// The keyboard's commands.
import widgets/shortcuts { Command }
import ./rules/array { Channel, Dish, channel_name, channels }
import ./session

pub type Action =
  | order
  | call_off
  | take_advice
  | keep_going
  | pause
  | help
  | dish(Dish)
  | channel(Channel)

// These are the ones that the help lists.
pub const general: List<Command<Action>> = [
  Command { id: :order, label: "Next step: begin, calibrate or accept", keys: "n" },
  Command { id: :call_off, label: "Call off a calibration", keys: "x" },
  Command { id: :take_advice, label: "Take the advice on dishes and channels", keys: "t" },
  Command { id: :keep_going, label: "Keep going past an alarm", keys: "k" },
  Command { id: :pause, label: "Pause or resume", keys: "p" },
  Command { id: :help, label: "Show this help", keys: "?" },
]

pub const all: List<Command<Action>> = general
  + Dish.all.map(dish => Command {
    id: Action.dish(dish),
    label: "Dish {dish.letter}",
    keys: dish.letter.lower_ascii(),
  })
  + channels.map(channel => Command {
    id: Action.channel(channel),
    label: "Channel {channel_name(channel)}",
    keys: channel_name(channel),
  })

pub fn run(action: Action) {
  match action {
    :order => session.give_order()
    :call_off => session.call_off()
    :take_advice => session.take_advice()
    :keep_going => session.wave_off()
    :pause => session.toggle_pause()
    :help => session.show(:help)
    :dish(dish) => session.toggle_dish(dish)
    :channel(channel) => session.toggle_channel(channel)
  }
}
