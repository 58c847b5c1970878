// His thumb on the bundle, and what he remembers when any count ends.
part of story

// Returns the cord that he's feeling, and once its clouds have taken shape, the one after it.
pub fn Story.cord_at_hand(self) -> Good {
  reading = @reading else return @bundle.cords[0].good
  if not reading.has_taken_shape() { return reading.cord.good }
  last = @bundle.cords.find(reading.cord) else panic("his cord isn't in the bundle")
  @bundle.cords[(last + 1) % @bundle.cords.size].good
}

pub fn Story.can_touch_bundle(self) -> Bool { @stage == :carrying and @cord_out is none }

// Says whether the bundle's count is unfinished, even if it's waiting for a cord that's out.
pub fn Story.is_counting_bundle(self) -> Bool { @reading is some(reading) and not reading.is_done }

// Says whether his thumb is moving now, on the bundle or on a cord that's out.
pub fn Story.is_counting_cord_on_show(self) -> Bool { @reading_on_show()?.is_done == false }

// Starts down a cord, or hurries on to its next knot if he's already counting it. A touch that
// comes just too late to hurry him does nothing.
pub fn Story.touch(edit self, good: Good) {
  claim only_remembers(old self, self)
  claim @stage == old @stage and @stage_ms == old @stage_ms and @runner_x() == old @runner_x()
  spec has_bundle = old @stage == :carrying and old @cord_out is none
  claim if not has_bundle { identical(self, old self) }
  claim if has_bundle and (old @bundle.cords).any(cord => cord.good == good) {
    @reading is some(reading) and reading.cord.good == good
  }

  // A touch moves him on by just one knot. Any other count that it changes starts from the top.
  spec is_hurrying = has_bundle and old @is_counting_bundle() and (old @reading)?.cord.good == good
  claim if @reading is some(later) {
    if is_hurrying and old @reading is some(earlier) {
      stops_made(later) == stops_made(earlier) + 1
    } else {
      @reading == old @reading or stops_made(later) == 0
    }
  }

  if not @can_touch_bundle() { return }
  cord = @bundle.cords.first_where(cord => cord.good == good) else return
  @move_thumb((edit it) => {
    if edit it.reading is some(reading)
        and reading.cord.good == good
        and not reading.has_taken_shape() {
      reading.feel_next()

      // The ordinary clouds have to be gone before the first counted one appears.
      it.gaze_ms = look_up_ms
    } else {
      it.reading = Reading(cord)
    }
  })
}

// Moves his thumb and his eyes. They go on even while the pass is paused.
pub fn Story.daydream(edit self, ms: Tick) {
  claim only_remembers(old self, self) and @clock_ms == old @clock_ms
  claim @stage == old @stage and @stage_ms == old @stage_ms and @runner_x() == old @runner_x()
  claim @reading?.cord == (old @reading)?.cord
  claim if old @cord_out is not none { stands_still(old self, self) }
  claim if old @cord_out is none and old @reading is some(earlier) {
    @reading is some(later) and keeps_pace(earlier, later, ms)
  }

  claim if old @cord_out is some(:feeling(earlier)) {
    @cord_out is some(:feeling(later))
      and later.hung == earlier.hung
      and keeps_pace(earlier.reading, later.reading, ms)
  }

  // The time since a hung cord's count ended runs true for seven seconds, so every try ends.
  claim if old @cord_out is some(:feeling(earlier)) and earlier.reading.is_done {
    @reading_on_show()?.idle_ms == min(earlier.reading.idle_ms + ms, 7000)
  }

  @move_thumb((edit it) => {
    if edit it.cord_out is some(cord_out) {
      cord_out.advance(it.life, ms)
    } else {
      if edit it.reading is some(reading) { reading.advance(ms) }
      it.gaze_ms = (it.gaze_ms + if it.reading is none { -ms } else { ms }).clamp(0, look_up_ms)
    }
  })
}

// Makes a move, and has him remember the count if that move ends it. One that was already finished
// won't do, since the old man's last count stays in the sky, and the boy hasn't felt it.
fn Story.move_thumb(edit self, move: fn(edit Story)) {
  was_counting = @is_counting_cord_on_show()
  move(edit self)
  if was_counting and @reading_on_show() is some(reading) and reading.is_done {
    @note_count(reading.cord.good)
  }
}

fn Story.note_count(edit self, good: Good) {
  @life.remember(good)
  if @cord_out is none and not @counted.has(good) { @counted.push(good) }
}

// He remembers a thing just when his thumb gets to its cord's end, and his life is otherwise the
// same.
spec fn only_remembers(earlier: Story, later: Story) -> Bool {
  has_ended =
    earlier.reading_on_show()?.is_done == false and later.reading_on_show()?.is_done == true
  later.life == Life { ..earlier.life, felt: later.life.felt } and every good: Good {
    later.life.remembers(good)
      == (earlier.life.remembers(good)
        or (has_ended and later.reading_on_show()?.cord.good == good))
  }
}
