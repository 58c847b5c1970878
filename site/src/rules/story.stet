// What happens on the pass, from one trumpet to the next. This file has what a story is, and what
// it shows. Its parts have the ways that it changes.
part story/counting, story/errand, story/other_tabs, story/road, story/taking_out

import ./bundle { Bundle, Good, Subject }
import ./calendar { day_ms }
import ./cord_out { Attempt, CordOut, Feeling, Tying }
import ./life { Life }
import ./rafter { HungCord, hang }
import ./reading { Reading, keeps_pace, stops_made }
import ./tying { Step }

// How long he takes to lift his eyes from the mountains to the sky.
pub const look_up_ms = 500

// The time that one frame covers.
pub type Tick = Int where 0 <= it <= 2000

pub type Stage =
  | announced
  | carrying
  | handing_over
  | traveler_coming(Subject)
  | gift_given(Subject)
  | heir_coming
  | farewell
  | resting

// `bearer` is the life as it was when this bundle came, before any gift or farewell. `counted` has
// the cords that have been felt to their ends. Like `reading` and `gaze_ms`, it's only about the
// bundle, and waits while a cord is out.
pub type Story {
  pub readonly life: Life,
  pub readonly bearer: Life,
  pub readonly bundle: Bundle,
  pub readonly clock_ms: Size,
  pub readonly stage: Stage = :announced,
  pub readonly stage_ms: Size = 0,
  pub readonly reading: Reading? = none,
  pub readonly counted: List<Good> = [],
  pub readonly gaze_ms: Int = 0,
  pub readonly cord_out: CordOut? = none,
}
  // Each bundle ages him by exactly one errand, once it has gone on.
  claim if @stage is :gift_given(_) | :farewell | :resting {
    @life.errand == @bearer.errand + 1
  } else {
    @life.errand == @bearer.errand and @life.keepsakes == @bearer.keepsakes
  }
  claim if @stage is :traveler_coming(_) | :gift_given(_) { @bearer.age() is 19 | 28 | 40 | 49 }
  claim if @stage is :heir_coming | :farewell { @bearer.age() == 55 }
  claim if @life.generation() == @bearer.generation() {
    every subject in @bearer.keepsakes { @life.keepsakes.has(subject) }
  }
  // The cord under his thumb is one of this errand's, and no bundle goes on without a finished
  // count.
  claim @bundle == bundle.for_errand(@bearer.errand)
  claim if @reading is some(reading) { @stage != :announced and @bundle.cords.has(reading.cord) }
  claim if @stage is not :announced | :carrying { @reading is some(reading) and reading.is_done }
  // He has looked right up, which clears the ordinary clouds, by the time that he feels a knot.
  claim 0 <= @gaze_ms <= look_up_ms
  claim if @reading is some(reading) {
    @gaze_ms == look_up_ms or (reading.felt == 0 and reading.idle_ms <= @gaze_ms)
  }
  // No cord is out during a traveler's visit, the boy's coming or the farewell.
  claim if @cord_out is not none { @stage is :announced | :carrying | :handing_over | :resting }

// Begins at dawn, with the trumpet for the life's next errand.
pub fn Story.new(life: Life) -> Story {
  claim result.life == life

  clock_ms = life.errand % 4 * day_ms + 3000
  Story { life, bearer: life, bundle: bundle.for_errand(life.errand), clock_ms }
}

// His life moves on as soon as he has a gift, but he shouldn't be seen to age while he holds it up.
pub fn Story.life_on_show(self) -> Life {
  if @stage is :gift_given(_) { @bearer } else { @life }
}

// Returns the count that's in the sky and the close view.
pub fn Story.reading_on_show(self) -> Reading? {
  claim if @cord_out is none { result == @reading }
  claim if @cord_out is some(:feeling(feeling)) { result == feeling.reading }
  claim if @cord_out is some(:tying(_)) {
    if result is some(reading) {
      reading.is_done
        and reading.tally() == @life.own_count()
        and @life.tied?.good == reading.cord.good
    } else {
      @life.own_count() == 0
    }
  }

  if @cord_out is some(cord_out) { cord_out.reading(@life) } else { @reading }
}

// With a cord out he looks right up, so that no ordinary cloud passes for one of its count.
pub fn Story.gaze_on_show(self) -> Int {
  claim if @reading_on_show() is some(reading) and reading.felt > 0 { result == look_up_ms }

  if @cord_out is none { @gaze_ms } else { look_up_ms }
}

// He's at the same spot and hour, and at the same knot of the bundle.
spec fn stands_still(earlier: Story, later: Story) -> Bool {
  later.life.is_level_with(earlier.life)
    and later.bearer == earlier.bearer
    and later.clock_ms == earlier.clock_ms
    and later.stage == earlier.stage
    and later.stage_ms == earlier.stage_ms
    and later.reading == earlier.reading
    and later.counted == earlier.counted
    and later.gaze_ms == earlier.gaze_ms
}
