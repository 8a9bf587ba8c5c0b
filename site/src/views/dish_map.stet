// A map of the site, with a switch for each dish and a line for each pair that's in use.
import ../rules/array { Dish, Pair, pair_count }
import ../rules/moves
import ../session

// Places on the map are percentages of its side.
fn x_of(dish: Dish) -> F64 { 51.5 + dish.east / 9.3 }
fn y_of(dish: Dish) -> F64 { 44.5 - dish.north / 9.3 }

fn state_of(pair: Pair) -> Literal {
  latest = session.latest_calibration else return "unmeasured"
  if latest.is_steady(pair) { "steady" } else { "unsteady" }
}

pub view DishMap() {
  live in_use = session.night.selection.pairs()
  live suggested = moves.suggested(session.night)

  <section class="panel" aria-label="Dishes">
    <header>
      <h2>"Dishes"</h2>
      <p class="note" id="pairs-in-use">"{@in_use.size} of {pair_count} pairs in use"</p>
    </header>
    <div class="map">
      <svg viewBox="0 0 100 100" aria-hidden="true">
        for pair in @in_use key pair.index() {
          <line
            class={state_of(pair)}
            data-pair={pair.name()}
            x1={x_of(pair.first)}
            y1={y_of(pair.first)}
            x2={x_of(pair.second)}
            y2={y_of(pair.second)}
          />
        }
      </svg>
      for dish in Dish.all {
        <DishSwitch dish={dish} is_accused={@suggested.has(:exclude(dish))}/>
      }
    </div>
    <p class="note">"Press a dish to exclude or restore it."</p>
  </section>
}

view DishSwitch(dish: Dish, is_accused: Bool) {
  <button
    class="plain dish"
    class.accused={is_accused}
    style.left="{x_of(dish)}%"
    style.top="{y_of(dish)}%"
    aria-label="Dish {dish.letter}"
    aria-pressed={session.night.selection.has_dish(dish)}
    on.click={session.toggle_dish(dish)}
  >
    {dish.letter}
  </button>
}
