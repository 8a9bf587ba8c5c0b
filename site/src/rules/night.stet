// One night at the telescope: where the dishes point, and what they did in each minute.
import ./array { Channel, Dish, Pair, Selection }
import ./calibration { Calibration }
import ./instruments { Reading, Scan }
import ./programs { night_minutes }
import ./sky { Sky }

// A turn between the target and the calibrator takes this long, in either direction.
pub const turn_minutes = 2
pub const scan_minutes = 3

// A calibration that's ordered after this minute wouldn't be finished by dawn.
pub const last_call = night_minutes - turn_minutes - scan_minutes

// The stages follow each other in this order, round and round, unless a calibration is called off.
// The clock stands still in a review, while the observer chooses what to solve the scan with.
pub type Stage =
  | scanning(done: Int)
  | reviewing(Scan)
  | returning(turned: Int)
  | observing
  | leaving(turned: Int)

// How many minutes of turning separate the dishes from the target.
pub fn Stage.distance(self) -> Int {
  match self {
    :scanning(_) | :reviewing(_) => turn_minutes
    :returning(turned) => turn_minutes - turned
    :observing => 0
    :leaving(turned) => turned
  }
}

fn Stage.minutes_scanned(self) -> Int {
  match self {
    :scanning(done) => done
    :reviewing(_) => scan_minutes
    :returning(_) | :observing | :leaving(_) => 0
  }
}

pub type Activity = on_target | turning | on_calibrator

pub data Minute { activity: Activity, selection: Selection, reading: Reading }

pub type Night {
  pub readonly minutes: List<Minute>,
  pub readonly calibrations: List<Calibration>,
  pub readonly selection: Selection,
  pub readonly stage: Stage,
}
  // No minute is on the target unless a whole turn separates it from every minute on the
  // calibrator.
  claim every i in 0..@minutes.size {
    every j in 0..@minutes.size {
      if @minutes[i].activity == :on_target and @minutes[j].activity == :on_calibrator {
        i + turn_minutes < j or j + turn_minutes < i
      }
    }
  }
  // Every calibration is a whole scan that was really made.
  claim every made in @calibrations {
    0 <= made.start
      and made.start + scan_minutes == made.end
      and made.end <= @minutes.size
      and every i in made.start..made.end { @minutes[i].activity == :on_calibrator }
  }
  // The calibrations are in order of time, and never overlap.
  claim every later in 0..@calibrations.size {
    every earlier in 0..later { @calibrations[earlier].end <= @calibrations[later].start }
  }
  // No finished scan is thrown away, however bad it was.
  claim every end in scan_minutes..=@minutes.size {
    if every i in end - scan_minutes..end { @minutes[i].activity == :on_calibrator } {
      @calibrations.any(made => made.end == end)
        or (end == @minutes.size and @stage is :reviewing(_))
    }
  }
  // Nor is an unfinished one, unless it's called off.
  claim every method except [call_off] { @minutes_abandoned() == (old self).minutes_abandoned() }
  claim @minutes.size <= night_minutes
  // Nothing that's done to a night changes its past.
  claim every method { @follows(old self) }
  // Only the passing of time brings in a measurement.
  claim every method except [advance] {
    every sky: Sky {
      if (old self).is_under(sky) { @is_under(sky) }
    }
  }
  // The rest say that the stage agrees with the minutes, which is what keeps those true.
  claim match @stage {
    :scanning(done) => 0 <= done < scan_minutes
    :returning(turned) | :leaving(turned) => 0 <= turned < turn_minutes
    :reviewing(_) | :observing => true
  }
  claim @stage.minutes_scanned() <= @minutes.size
  claim every made in @calibrations { made.end <= @minutes.size - @stage.minutes_scanned() }
  claim every i in 0..@minutes.size {
    minutes_ago = @minutes.size - 1 - i
    match @minutes[i].activity {
      :on_target => minutes_ago >= @stage.distance() + @stage.minutes_scanned()
      :turning => minutes_ago >= @stage.minutes_scanned()
      :on_calibrator => minutes_ago >= turn_minutes - @stage.distance()
    }
  }
  claim if @stage is :scanning(_) | :reviewing(_) and @stage.minutes_scanned() < @minutes.size {
    @minutes[@minutes.size - 1 - @stage.minutes_scanned()].activity == :turning
  }
  claim @calibrations.is_empty()
    == (@stage is :scanning(_) | :reviewing(_) and @stage.minutes_scanned() == @minutes.size)

// The minutes on the calibrator that are in no calibration, and not in the scan that's under way.
spec fn Night.minutes_abandoned(self) -> Int {
  @minutes.count(minute => minute.activity == :on_calibrator)
    - scan_minutes * @calibrations.size
    - @stage.minutes_scanned()
}

// Whether this night's past is the earlier one's, with more at its end and no calibration
// backdated.
pub spec fn Night.follows(self, earlier: Night) -> Bool {
  earlier.minutes.size <= @minutes.size
    and earlier.calibrations.size <= @calibrations.size
    and (every at, minute in earlier.minutes { @minutes[at] == minute })
    and (every at, made in earlier.calibrations { @calibrations[at] == made })
    and every at in earlier.calibrations.size..@calibrations.size {
      @calibrations[at].end >= earlier.minutes.size
    }
}

// So what holds for one step holds for any number of them.
pub proof fn following_carries_on(first: Night, second: Night, third: Night) {
  require second.follows(first) and third.follows(second)
  claim third.follows(first)
}

// Whether each of the night's readings and scans is this sky's, for those very minutes.
pub spec fn Night.is_under(self, sky: Sky) -> Bool {
  (every at, minute in @minutes { minute.reading == sky.reading(at) })
    and (every made in @calibrations { made.scan == sky.scan(made.start, made.end) })
    and if @stage is :reviewing(scan) { scan == sky.scan(@minutes.size - 3, @minutes.size) }
}

// The night opens with the dishes on the calibrator.
pub fn Night.new() -> Night {
  claim result.minutes.is_empty() and result.calibrations.is_empty()
  claim result.minutes_abandoned() == 0
  claim every sky: Sky { result.is_under(sky) }

  Night { minutes: [], calibrations: [], selection: Selection(), stage: :scanning(0) }
}

pub fn Night.now(self) -> Int { @minutes.size }

pub fn Night.can_advance(self) -> Bool {
  claim result == (@minutes.size < 360 and @stage is not :reviewing(_))

  @now() < night_minutes and @stage is not :reviewing(_)
}

// A scan that ends just at dawn still gets its review.
pub fn Night.is_over(self) -> Bool {
  claim result == (@minutes.size == 360 and @stage is not :reviewing(_))

  @now() == night_minutes and @stage is not :reviewing(_)
}

// Only from the target, and only while a turn and a scan still fit before dawn.
pub fn Night.can_calibrate(self) -> Bool {
  claim result == (@stage == :observing and @minutes.size + 2 + 3 <= 360)

  @stage == :observing and @now() <= last_call
}

// From an order until its scan is finished. The opening scan wasn't ordered.
pub fn Night.can_call_off(self) -> Bool {
  claim result == match @stage {
    :leaving(_) => true
    :scanning(done) => @minutes.size > done
    :reviewing(_) | :returning(_) | :observing => false
  }

  @stage is :leaving(_) or (@stage is :scanning(_) and not @calibrations.is_empty())
}

// Lets one minute pass, unless the night is over or a scan awaits its review.
pub fn Night.advance(edit self, sky: Sky) {
  claim if not (old self).can_advance() { identical(self, old self) }
  claim if (old self).can_advance() {
    @minutes.size == old @minutes.size + 1
      and @minutes[..old @minutes.size] == old @minutes
      and @minutes[old @minutes.size].selection == old @selection
  }

  // A minute is on the target just when the dishes point there at both its start and its end.
  claim if (old self).can_advance() {
    (@minutes[old @minutes.size].activity == :on_target)
      == ((old @stage).distance() == 0 and @stage.distance() == 0)
  }

  claim -1 <= @stage.distance() - (old @stage).distance() <= 1

  // A turn never stalls, and the dishes don't leave the target without an order.
  claim if (old self).can_advance() {
    @stage.distance() - (old @stage).distance() == match old @stage {
      :leaving(_) => 1
      :returning(_) => -1
      else => 0
    }
  }

  claim @calibrations == old @calibrations and @selection == old @selection
  claim if (old self).is_under(sky) { @is_under(sky) }

  if not @can_advance() { return }
  now = @now()
  activity: Activity = match @stage {
    :scanning(_) | :reviewing(_) => :on_calibrator
    :returning(_) | :leaving(_) => :turning
    :observing => :on_target
  }

  @stage = next_stage(@stage, sky, now + 1)
  @minutes.push(Minute { activity, selection: @selection, reading: sky.reading(now) })
}

fn next_stage(stage: Stage, sky: Sky, then: Int) -> Stage {
  match stage {
    :scanning(done) if done + 1 < scan_minutes => :scanning(done + 1)
    :scanning(_) => :reviewing(sky.scan(then - scan_minutes, then))
    :returning(turned) if turned + 1 < turn_minutes => :returning(turned + 1)
    :returning(_) => :observing
    :leaving(turned) if turned + 1 < turn_minutes => :leaving(turned + 1)
    :leaving(_) => :scanning(0)
    :reviewing(_) | :observing => stage
  }
}

// Leaves the target for the calibrator, if that can be done now.
pub fn Night.calibrate(edit self) {
  claim @stage == if (old self).can_calibrate() { :leaving(0) } else { old @stage }
  claim @minutes == old @minutes and @calibrations == old @calibrations
  claim @selection == old @selection

  if @can_calibrate() { @stage = :leaving(0) }
}

// Gives up the calibration that was ordered, if that can be done now, and turns back to the target.
pub fn Night.call_off(edit self) {
  claim if not (old self).can_call_off() { identical(self, old self) }
  claim @minutes == old @minutes and @calibrations == old @calibrations
  claim @selection == old @selection

  // The dishes turn back from just where they are, and collect at once if they haven't yet moved.
  claim @stage.distance() == (old @stage).distance()
  claim if (old self).can_call_off() {
    @stage is :returning(_) | :observing and (@stage == :observing) == (old @stage == :leaving(0))
  }

  if not @can_call_off() { return }
  distance = @stage.distance()
  @stage = if distance == 0 { :observing } else { :returning(turn_minutes - distance) }
}

// The calibration that the scan under review would make, with what's selected now.
pub fn Night.draft(self) -> Calibration? {
  claim (result is none) == (@stage is not :reviewing(_))
  claim if result is some(made) {
    @stage == :reviewing(made.scan)
      and (made.start, made.end) == (@minutes.size - 3, @minutes.size)
      and made.selection == @selection
  }

  :reviewing(scan) = @stage else return none
  Calibration { start: @now() - scan_minutes, end: @now(), scan, selection: @selection }
}

// Ends the review, if there is one, and turns back to the target.
pub fn Night.accept(edit self) {
  claim @calibrations
    == if (old self).draft() is some(draft) {
      old @calibrations + [draft]
    } else {
      old @calibrations
    }

  claim @stage == if old @stage is :reviewing(_) { :returning(0) } else { old @stage }
  claim @minutes == old @minutes and @selection == old @selection

  made = @draft() else return
  @calibrations.push(made)
  @stage = :returning(0)
}

// A selection holds from now on, and for the scan under review. It never rewrites the past.
pub fn Night.select(edit self, selection: Selection) {
  claim @minutes == old @minutes and @calibrations == old @calibrations and @stage == old @stage
  claim @selection == if @is_over() { old @selection } else { selection }

  if not @is_over() { @selection = selection }
}

// Switches the one dish, and nothing else. At dawn the switches are dead.
pub fn Night.toggle_dish(edit self, dish: Dish) {
  spec was = old @selection
  spec is_live = not (old self).is_over()
  claim every other: Dish {
    (@selection.has_dish(other) != was.has_dish(other)) == (is_live and other == dish)
  }

  claim every channel: Channel { @selection.has_channel(channel) == was.has_channel(channel) }
  claim @minutes == old @minutes and @calibrations == old @calibrations and @stage == old @stage

  // Switching a dish off removes exactly the pairs that contain it.
  claim if is_live and was.has_dish(dish) {
    every pair: Pair {
      @selection.has_pair(pair)
        == (was.has_pair(pair) and pair.first != dish and pair.second != dish)
    }
  }

  var selection = copy @selection
  if selection.has_dish(dish) { selection.exclude(dish) } else { selection.include(dish) }
  @select(selection)
}

// Switches the one channel, and nothing else.
pub fn Night.toggle_channel(edit self, channel: Channel) {
  spec was = old @selection
  spec is_live = not (old self).is_over()
  claim every other: Channel {
    (@selection.has_channel(other) != was.has_channel(other)) == (is_live and other == channel)
  }

  claim every dish: Dish { @selection.has_dish(dish) == was.has_dish(dish) }
  claim @minutes == old @minutes and @calibrations == old @calibrations and @stage == old @stage

  var selection = copy @selection
  selection.set_channel(channel, not selection.has_channel(channel))
  @select(selection)
}

// No calibration is trusted if any minute of its scan had interference in a channel that it was
// solved with.
pub proof fn a_good_calibration_had_quiet_minutes(
  night: Night,
  sky: Sky,
  made: Calibration,
  dish: Dish,
  channel: Channel,
) {
  require night.is_under(sky) and night.calibrations.has(made)
  require calibration.is_good(made, dish) and made.selection.has_channel(channel)
  claim every at in made.start..made.end { night.minutes[at].reading.noise[channel] < 30 }
}
