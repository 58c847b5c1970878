// Taking out his own cord or a hung one, using it, and putting it away.
part of story

pub fn Story.can_have_cord_out(self) -> Bool {
  @stage is not :traveler_coming(_) | :gift_given(_) | :heir_coming | :farewell
}

pub fn Story.can_tie(self) -> Bool { @can_have_cord_out() and not @life.remembered().is_empty() }

pub fn Story.take_out_own_cord(edit self) {
  claim @life == old @life and stands_still(old self, self)
  claim if @stage is :announced | :carrying | :handing_over | :resting
      and any good: Good { @life.remembers(good) } {
    @cord_out is some(:tying(_))
  } else {
    @cord_out == old @cord_out
  }

  if @can_tie() { @cord_out = :tying(Tying {}) }
}

pub fn Story.choose(edit self, good: Good) {
  claim stands_still(old self, self) and @life == Life { ..old @life, tied: @life.tied }
  claim @life.own_count() == old @life.own_count()
  claim if @cord_out is some(:tying(_)) and @life.remembers(good) {
    @life.tied?.good == good
  } else {
    @life == old @life
  }

  if @cord_out is not some(:tying(_)) { return }
  @life.choose(good)
  @cord_out = :tying(Tying {})
}

// The clouds keep their shape from one step to the next.
pub fn Story.take_step(edit self, step: Step) {
  claim stands_still(old self, self) and @life == Life { ..old @life, tied: @life.tied }
  claim if @cord_out is some(:tying(_)) and old @life.own_cord() is some(cord) {
    @life.own_count() == (step.applied_to(cord.count) else cord.count)
  } else {
    @life == old @life
  }

  if edit @cord_out is some(:tying(tying)) {
    tying.latest = Attempt { step, count: @life.own_count() }
    @life.take_step(step)
  }
}

// Starts down a cord from the rafter, or hurries him, just as a touch of the bundle does.
pub fn Story.touch_hung(edit self, hung: HungCord) {
  claim stands_still(old self, self) and only_remembers(old self, self)
  claim if @stage is :announced | :carrying | :handing_over | :resting and @life.rafter.has(hung) {
    @cord_out is some(:feeling(later)) and later.hung == hung and is_one_touch_on(old self, later)
  } else {
    identical(self, old self)
  }

  if not @can_have_cord_out() or not @life.rafter.has(hung) { return }
  @move_thumb((edit it) => {
    if edit it.cord_out is some(:feeling(feeling))
        and feeling.hung == hung
        and not feeling.has_taken_shape(it.life) {
      feeling.hurry()
    } else {
      it.cord_out = :feeling(Feeling(hung))
    }
  })
}

// A touch moves him on by just one knot, and never undoes a count before his own picture has
// formed.
spec fn is_one_touch_on(story: Story, later: Feeling) -> Bool {
  if story.cord_out is some(:feeling(earlier))
      and earlier.hung == later.hung
      and not earlier.has_taken_shape(story.life) {
    if earlier.reading.is_done {
      later == earlier
    } else {
      stops_made(later.reading) == stops_made(earlier.reading) + 1
    }
  } else {
    stops_made(later.reading) == 0
  }
}

pub fn Story.put_away(edit self) {
  claim @cord_out is none and @life == old @life and stands_still(old self, self)

  @cord_out = none
}
