// The steps by which the choice of dishes is proved to end.
part of diagnosis

// A dish with data to lose outweighs all eight without.
spec fn room_left(kept: [Dish], unconfirmed: [Dish]) -> Int {
  Dish.all.sum(dish => if kept.has(dish) { 0 } else if unconfirmed.has(dish) { 9 } else { 1 })
}

proof fn room_shrinks(was: [Dish], kept: [Dish], next: Dish, unconfirmed: [Dish]) {
  require kept.has(next) and not was.has(next)
  require every dish: Dish {
    if was.has(dish) and not kept.has(dish) { unconfirmed.has(next) and not unconfirmed.has(dish) }
  }

  claim 0 <= room_left(kept, unconfirmed) < room_left(was, unconfirmed)
}
