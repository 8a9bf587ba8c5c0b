// The dishes, their pairs, the receiver's channels, and which of them are in use.

// A dish's place is in meters from the middle of the site.
pub table Dish | letter: Str | east: F64 | north: F64 {
  a            | "A"         | -60.0     | 110.0
  b            | "B"         | 130.0     | 50.0
  c            | "C"         | 20.0      | -130.0
  d            | "D"         | -250.0    | -90.0
  e            | "E"         | 140.0     | 340.0
  f            | "F"         | 370.0     | -210.0
  g            | "G"         | -400.0    | 290.0
  h            | "H"         | -170.0    | -440.0
}

pub const dish_count = 8
pub const pair_count = 28
pub const channel_count = 8

pub type Channel = Int where 0 <= it < channel_count

pub const channels: List<Channel> = [0, 1, 2, 3, 4, 5, 6, 7]

// People count channels from 1.
pub fn channel_name(channel: Channel) -> Text { "{channel + 1}" }

pub data Pair { first: Dish, second: Dish } where Int(first) < Int(second)

pub const pairs: List<Pair> =
  Dish.all.flat_map(second => Dish.all[..Int(second)].map(first => Pair { first, second }))

pub fn Pair.between(one: Dish, other: Dish) -> Pair? {
  if one == other { return none }
  if Int(one) < Int(other) { return Pair { first: one, second: other } }
  Pair { first: other, second: one }
}

// The pair's position in `pairs`.
pub fn Pair.index(self) -> Int { Int(@second) * (Int(@second) - 1) / 2 + Int(@first) }

pub fn Pair.contains(self, dish: Dish) -> Bool { @first == dish or @second == dish }

pub fn Pair.name(self) -> Text { "{@first.letter}–{@second.letter}" }

pub fn Pair.meters(self) -> F64 {
  (@second.east - @first.east).hypot(@second.north - @first.north)
}

// `pairs` has every pair of dishes, and has each just once.
pub proof fn every_pair_is_listed_once(pair: Pair) {
  claim pairs.size == pair_count and pairs[pair.index()] == pair
  claim every at in 0..pair_count { pairs[at].index() == at }
}

// The tally's claims count over `channels`, so that has to have each of the eight just once.
pub proof fn every_channel_is_listed_once(channel: Channel) {
  claim channels.size == 8 and channels[channel] == channel
}

// The dishes and channels that are in use. At first, all of them are.
pub type Selection {
  is_dish_in: [Bool; dish_count] = [true; dish_count],
  is_channel_in: [Bool; channel_count] = [true; channel_count],
}

pub fn Selection.new() -> Selection {
  claim every dish: Dish { result.has_dish(dish) }
  claim every channel: Channel { result.has_channel(channel) }

  Selection {}
}

pub fn Selection.has_dish(self, dish: Dish) -> Bool { @is_dish_in[Int(dish)] }

pub fn Selection.has_channel(self, channel: Channel) -> Bool { @is_channel_in[channel] }

pub fn Selection.has_pair(self, pair: Pair) -> Bool {
  @has_dish(pair.first) and @has_dish(pair.second)
}

pub fn Selection.dishes(self) -> List<Dish> {
  claim every dish: Dish { result.has(dish) == @has_dish(dish) }

  Dish.all.filter(dish => @has_dish(dish))
}

// A pair is in use just when both of its dishes are.
pub fn Selection.pairs(self) -> List<Pair> {
  claim every pair: Pair {
    result.has(pair) == (@has_dish(pair.first) and @has_dish(pair.second))
  }

  pairs.filter(pair => @has_pair(pair))
}

pub fn Selection.channels(self) -> List<Channel> {
  claim every channel: Channel { result.has(channel) == @has_channel(channel) }

  channels.filter(channel => @has_channel(channel))
}

// Excluding a dish removes exactly the pairs that contain it.
pub fn Selection.exclude(edit self, dish: Dish) {
  claim every pair: Pair {
    @has_pair(pair) == ((old self).has_pair(pair) and pair.first != dish and pair.second != dish)
  }

  claim every other: Dish {
    @has_dish(other) == ((old self).has_dish(other) and other != dish)
  }

  claim @is_channel_in == old @is_channel_in

  @is_dish_in[Int(dish)] = false
}

pub fn Selection.include(edit self, dish: Dish) {
  claim every other: Dish {
    @has_dish(other) == ((old self).has_dish(other) or other == dish)
  }

  claim @is_channel_in == old @is_channel_in

  @is_dish_in[Int(dish)] = true
}

pub fn Selection.set_channel(edit self, channel: Channel, is_in: Bool) {
  claim every other: Channel {
    @has_channel(other) == if other == channel { is_in } else { (old self).has_channel(other) }
  }

  claim @is_dish_in == old @is_dish_in

  @is_channel_in[channel] = is_in
}
