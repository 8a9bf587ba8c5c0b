// What a trainee can do at the controls, whether or not it changes anything. The generated tests
// draw their steps from this one list. One that needs less adapts each press after it's drawn,
// since a `where` on a press makes the generated lists much shorter.
import ./array { Channel, Dish }
import ./diagnosis
import ./fixtures { pass }
import ./logged_night { LoggedNight }
import ./night { Night }
import ./observers { Observer }
import ./sky { Sky }

pub type Wait = Int where 0 <= it <= 150
pub type Delay = Int where 0 <= it <= 5

// An order is the card's main button, so it calibrates on the target and accepts in a review.
pub type Press =
  | wait(Wait)
  | order
  | visit(Wait)
  | slip(Delay)
  | advice
  | autopilot
  | dish(Dish)
  | channel(Channel)

pub type Presses = List<Press> where it.size <= 40

// The same press, with a stay of no more than this.
pub fn Press.within(self, longest: Wait) -> Press {
  match self {
    :wait(minutes) => :wait(minutes % (longest + 1))
    :visit(minutes) => :visit(minutes % (longest + 1))
    else => self
  }
}

// A stay on the target, and the whole calibration that banks it.
pub fn parts_of_visit(minutes: Wait) -> List<Press> { [:wait(minutes), :order, :wait(5), :order] }

pub fn press(edit logged: LoggedNight, pressed: Press) {
  match pressed {
    :wait(minutes) => logged.advance_to(logged.night.now() + minutes)
    :order => logged.make(if logged.night.can_calibrate() { :calibrate } else { :accept }, :trainee)
    :visit(minutes) => for part in parts_of_visit(minutes) { press(edit logged, part) }
    :slip(minutes) => {
      for part in [Press.order, :wait(minutes)] { press(edit logged, part) }

      logged.make(:call_off, :trainee)
    }
    :advice => logged.take_advice(:trainee)
    :autopilot => logged.fly()
    :dish(dish) => logged.toggle_dish(dish)
    :channel(channel) => logged.toggle_channel(channel)
  }
}

// This works the night's own controls, with no log in between, so the page can be compared with it.
pub fn press_unlogged(edit night: Night, sky: Sky, pressed: Press) {
  match pressed {
    :wait(minutes) => pass(edit night, sky, minutes)
    :order => if night.stage is :reviewing(_) { night.accept() } else { night.calibrate() }
    :visit(minutes) => for part in parts_of_visit(minutes) { press_unlogged(edit night, sky, part) }
    :slip(minutes) => {
      for part in [Press.order, :wait(minutes)] { press_unlogged(edit night, sky, part) }

      night.call_off()
    }
    :advice => night.select(diagnosis.recommended(night))
    :autopilot => Observer.console.act(edit night)
    :dish(dish) => night.toggle_dish(dish)
    :channel(channel) => night.toggle_channel(channel)
  }
}
