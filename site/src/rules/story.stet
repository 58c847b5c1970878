// What happens on the pass, from one trumpet to the next.
import ./bundle { Bundle, Good, Subject }
import ./calendar { day_ms }
import ./cord_out { Attempt, Feeling, CordOut, Tying }
import ./life { Life }
import ./rafter { HungCord, hang }
import ./reading { Reading, keeps_pace, stops_made }
import ./tying { Step }

// Where he stands outside each of the two huts.
pub const west_post = 240
pub const east_post = 1440

// How long he takes to lift his eyes from the mountains to the sky.
pub const look_up_ms = 500

// If nobody has touched a cord by this time in his run, he feels the first one himself.
const patience_ms = 11_000

// The time that one frame covers.
pub type Tick = Int where 0 <= it <= 2000

pub type Stage =
  | announced
  | carrying
  | handing_over
  | traveler_coming(Subject)
  | gift_given(Subject)
  | heir_coming
  | farewell
  | resting

// `bearer` is the life as it was when this bundle came, before any gift or farewell. `counted` has
// the cords that have been felt to their ends. Like `reading` and `gaze_ms`, it's only about the
// bundle, and waits while a cord is out.
pub type Story {
  pub readonly life: Life,
  pub readonly bearer: Life,
  pub readonly bundle: Bundle,
  pub readonly clock_ms: Size,
  pub readonly stage: Stage = :announced,
  pub readonly stage_ms: Size = 0,
  pub readonly reading: Reading? = none,
  pub readonly counted: List<Good> = [],
  pub readonly gaze_ms: Int = 0,
  pub readonly cord_out: CordOut? = none,
}
  // Each bundle ages him by exactly one errand, once it has gone on.
  claim if @stage is :gift_given(_) | :farewell | :resting {
    @life.errand == @bearer.errand + 1
  } else {
    @life.errand == @bearer.errand and @life.keepsakes == @bearer.keepsakes
  }
  claim if @stage is :traveler_coming(_) | :gift_given(_) { @bearer.age() is 19 | 28 | 40 | 49 }
  claim if @stage is :heir_coming | :farewell { @bearer.age() == 55 }
  claim if @life.generation() == @bearer.generation() {
    every subject in @bearer.keepsakes { @life.keepsakes.has(subject) }
  }
  // The cord under his thumb is one of this errand's, and no bundle goes on without a finished
  // count.
  claim @bundle == bundle.for_errand(@bearer.errand)
  claim if @reading is some(reading) { @stage != :announced and @bundle.cords.has(reading.cord) }
  claim if @stage is not :announced | :carrying { @reading is some(reading) and reading.is_done }
  // He has looked right up, which clears the ordinary clouds, by the time that he feels a knot.
  claim 0 <= @gaze_ms <= look_up_ms
  claim if @reading is some(reading) {
    @gaze_ms == look_up_ms or (reading.felt == 0 and reading.idle_ms <= @gaze_ms)
  }
  // No cord is out during a traveler's visit, the boy's coming or the farewell.
  claim if @cord_out is not none { @stage is :announced | :carrying | :handing_over | :resting }

// Begins at dawn, with the trumpet for the life's next errand.
pub fn Story.new(life: Life) -> Story {
  claim result.life == life

  clock_ms = life.errand % 4 * day_ms + 3000
  Story { life, bearer: life, bundle: bundle.for_errand(life.errand), clock_ms }
}

pub fn Story.stage_length_ms(self) -> Int {
  match @stage {
    :announced => 3500
    :carrying => @life.crossing_ms()
    :handing_over => 3500
    :traveler_coming(_) | :heir_coming => 7000
    :gift_given(_) | :farewell => 13_000
    :resting => 4000
  }
}

pub fn Story.ms_left(self) -> Int { max(@stage_length_ms() - @stage_ms, 0) }

// Returns the part of `whole` that matches how much of this stage has gone by.
pub fn Story.share_of(self, whole: u16) -> Int {
  claim 0 <= result <= whole

  min(@stage_ms, @stage_length_ms()) * whole / @stage_length_ms()
}

pub fn Story.runner_x(self) -> Int {
  // He has never been farther than the next hut.
  claim west_post <= result <= east_post

  // His last run ends at his own hut, so even his walk home doesn't take him past the next one.
  claim if @stage is :heir_coming | :farewell { result == west_post }

  // He gets there just when the time for a man of his age is up.
  claim if @stage == :carrying {
    (result == far_post(self)) == (@stage_ms >= @life.crossing_ms())
  }

  covered = match @stage {
    :announced => 0
    :carrying => @share_of(east_post - west_post)
    else => east_post - west_post
  }

  if @bundle.place.is_west { west_post + covered } else { east_post - covered }
}

spec fn far_post(story: Story) -> Int {
  if story.bundle.place.is_west { east_post } else { west_post }
}

spec fn distance_left(story: Story) -> Int { (far_post(story) - story.runner_x()).abs() }

// After the same time on the road an older man is never ahead, and he's still running when a
// younger one arrives.
pub proof fn he_slows_with_the_years(younger: Story, older: Story) {
  require younger.stage == :carrying and older.stage == :carrying
  require younger.life.age() < older.life.age() and younger.stage_ms == older.stage_ms
  claim distance_left(older) >= distance_left(younger)
  claim if younger.stage_ms == younger.life.crossing_ms() {
    distance_left(younger) == 0 and distance_left(older) > 0
  }

  a_longer_crossing_covers_less(
    older.stage_ms,
    younger.life.crossing_ms(),
    older.life.crossing_ms(),
  )
}

proof fn a_longer_crossing_covers_less(ms: Size, quick: Int, slow: Int) {
  require 0 < quick <= slow

  spec road = east_post - west_post
  claim min(ms, slow) * road / slow <= min(ms, quick) * road / quick
}

// His life moves on as soon as he has a gift, but he shouldn't be seen to age while he holds it up.
pub fn Story.life_on_show(self) -> Life {
  if @stage is :gift_given(_) { @bearer } else { @life }
}

// Returns the count that's in the sky and the close view.
pub fn Story.reading_on_show(self) -> Reading? {
  claim if @cord_out is none { result == @reading }
  claim if @cord_out is some(:feeling(feeling)) { result == feeling.reading }
  claim if @cord_out is some(:tying(_)) {
    if result is some(reading) {
      reading.is_done
        and reading.tally() == @life.own_count()
        and @life.tied?.good == reading.cord.good
    } else {
      @life.own_count() == 0
    }
  }

  if @cord_out is some(cord_out) { cord_out.reading(@life) } else { @reading }
}

// With a cord out he looks right up, so that no ordinary cloud passes for one of its count.
pub fn Story.gaze_on_show(self) -> Int {
  claim if @reading_on_show() is some(reading) and reading.felt > 0 { result == look_up_ms }

  if @cord_out is none { @gaze_ms } else { look_up_ms }
}

// Returns the cord that he's feeling, and once its clouds have taken shape, the one after it.
pub fn Story.cord_at_hand(self) -> Good {
  reading = @reading else return @bundle.cords[0].good
  if not reading.has_taken_shape() { return reading.cord.good }
  last = @bundle.cords.find(reading.cord) else panic("his cord isn't in the bundle")
  @bundle.cords[(last + 1) % @bundle.cords.size].good
}

pub fn Story.can_touch_bundle(self) -> Bool { @stage == :carrying and @cord_out is none }

// Says whether the bundle's count is unfinished, even if it's waiting for a cord that's out.
pub fn Story.is_counting_bundle(self) -> Bool { @reading is some(reading) and not reading.is_done }

// Says whether his thumb is moving now, on the bundle or on a cord that's out.
pub fn Story.is_counting_cord_on_show(self) -> Bool { @reading_on_show()?.is_done == false }

// Starts down a cord, or hurries on to its next knot if he's already counting it. A touch that
// comes just too late to hurry him does nothing.
pub fn Story.touch(edit self, good: Good) {
  claim only_remembers(old self, self)
  claim @stage == old @stage and @stage_ms == old @stage_ms and @runner_x() == old @runner_x()
  spec has_bundle = old @stage == :carrying and old @cord_out is none
  claim if not has_bundle { identical(self, old self) }
  claim if has_bundle and (old @bundle.cords).any(cord => cord.good == good) {
    @reading is some(reading) and reading.cord.good == good
  }

  // A touch moves him on by just one knot. Any other count that it changes starts from the top.
  spec is_hurrying = has_bundle and old @is_counting_bundle() and (old @reading)?.cord.good == good
  claim if @reading is some(later) {
    if is_hurrying and old @reading is some(earlier) {
      stops_made(later) == stops_made(earlier) + 1
    } else {
      @reading == old @reading or stops_made(later) == 0
    }
  }

  if not @can_touch_bundle() { return }
  cord = @bundle.cords.first_where(cord => cord.good == good) else return
  @move_thumb((edit it) => {
    if edit it.reading is some(reading)
        and reading.cord.good == good
        and not reading.has_taken_shape() {
      reading.feel_next()

      // The ordinary clouds have to be gone before the first counted one appears.
      it.gaze_ms = look_up_ms
    } else {
      it.reading = Reading(cord)
    }
  })
}

// Moves his thumb and his eyes. They go on even while the pass is paused.
pub fn Story.daydream(edit self, ms: Tick) {
  claim only_remembers(old self, self) and @clock_ms == old @clock_ms
  claim @stage == old @stage and @stage_ms == old @stage_ms and @runner_x() == old @runner_x()
  claim @reading?.cord == (old @reading)?.cord
  claim if old @cord_out is not none { stands_still(old self, self) }
  claim if old @cord_out is none and old @reading is some(earlier) {
    @reading is some(later) and keeps_pace(earlier, later, ms)
  }

  claim if old @cord_out is some(:feeling(earlier)) {
    @cord_out is some(:feeling(later))
      and later.hung == earlier.hung
      and keeps_pace(earlier.reading, later.reading, ms)
  }

  // The time since a hung cord's count ended runs true for seven seconds, so every try ends.
  claim if old @cord_out is some(:feeling(earlier)) and earlier.reading.is_done {
    @reading_on_show()?.idle_ms == min(earlier.reading.idle_ms + ms, 7000)
  }

  @move_thumb((edit it) => {
    if edit it.cord_out is some(cord_out) {
      cord_out.advance(it.life, ms)
    } else {
      if edit it.reading is some(reading) { reading.advance(ms) }
      it.gaze_ms = (it.gaze_ms + if it.reading is none { -ms } else { ms }).clamp(0, look_up_ms)
    }
  })
}

// Makes a move, and has him remember the count if that move ends it. One that was already finished
// won't do, since the old man's last count stays in the sky, and the boy hasn't felt it.
fn Story.move_thumb(edit self, move: fn(edit Story)) {
  was_counting = @is_counting_cord_on_show()
  move(edit self)
  if was_counting and @reading_on_show() is some(reading) and reading.is_done {
    @note_count(reading.cord.good)
  }
}

fn Story.note_count(edit self, good: Good) {
  @life.remember(good)
  if @cord_out is none and not @counted.has(good) { @counted.push(good) }
}

// He remembers a thing just when his thumb gets to its cord's end, and his life is otherwise the
// same.
spec fn only_remembers(earlier: Story, later: Story) -> Bool {
  has_ended =
    earlier.reading_on_show()?.is_done == false and later.reading_on_show()?.is_done == true
  later.life == Life { ..earlier.life, felt: later.life.felt } and every good: Good {
    later.life.remembers(good)
      == (earlier.life.remembers(good)
        or (has_ended and later.reading_on_show()?.cord.good == good))
  }
}

pub fn Story.can_have_cord_out(self) -> Bool {
  @stage is not :traveler_coming(_) | :gift_given(_) | :heir_coming | :farewell
}

pub fn Story.can_tie(self) -> Bool { @can_have_cord_out() and not @life.remembered().is_empty() }

pub fn Story.take_out_own_cord(edit self) {
  claim @life == old @life and stands_still(old self, self)
  claim if @stage is :announced | :carrying | :handing_over | :resting
      and any good: Good { @life.remembers(good) } {
    @cord_out is some(:tying(_))
  } else {
    @cord_out == old @cord_out
  }

  if @can_tie() { @cord_out = :tying(Tying {}) }
}

pub fn Story.choose(edit self, good: Good) {
  claim stands_still(old self, self) and @life == Life { ..old @life, tied: @life.tied }
  claim @life.own_count() == old @life.own_count()
  claim if @cord_out is some(:tying(_)) and @life.remembers(good) {
    @life.tied?.good == good
  } else {
    @life == old @life
  }

  if @cord_out is not some(:tying(_)) { return }
  @life.choose(good)
  @cord_out = :tying(Tying {})
}

// The clouds keep their shape from one step to the next.
pub fn Story.take_step(edit self, step: Step) {
  claim stands_still(old self, self) and @life == Life { ..old @life, tied: @life.tied }
  claim if @cord_out is some(:tying(_)) and old @life.own_cord() is some(cord) {
    @life.own_count() == (step.applied_to(cord.count) else cord.count)
  } else {
    @life == old @life
  }

  if edit @cord_out is some(:tying(tying)) {
    tying.latest = Attempt { step, count: @life.own_count() }
    @life.take_step(step)
  }
}

// Starts down a cord from the rafter, or hurries him, just as a touch of the bundle does.
pub fn Story.touch_hung(edit self, hung: HungCord) {
  claim stands_still(old self, self) and only_remembers(old self, self)
  claim if @stage is :announced | :carrying | :handing_over | :resting and @life.rafter.has(hung) {
    @cord_out is some(:feeling(later)) and later.hung == hung and is_one_touch_on(old self, later)
  } else {
    identical(self, old self)
  }

  if not @can_have_cord_out() or not @life.rafter.has(hung) { return }
  @move_thumb((edit it) => {
    if edit it.cord_out is some(:feeling(feeling))
        and feeling.hung == hung
        and not feeling.has_taken_shape(it.life) {
      feeling.hurry()
    } else {
      it.cord_out = :feeling(Feeling(hung))
    }
  })
}

// A touch moves him on by just one knot, and never undoes a count before his own picture has
// formed.
spec fn is_one_touch_on(story: Story, later: Feeling) -> Bool {
  if story.cord_out is some(:feeling(earlier))
      and earlier.hung == later.hung
      and not earlier.has_taken_shape(story.life) {
    if earlier.reading.is_done {
      later == earlier
    } else {
      stops_made(later.reading) == stops_made(earlier.reading) + 1
    }
  } else {
    stops_made(later.reading) == 0
  }
}

pub fn Story.put_away(edit self) {
  claim @cord_out is none and @life == old @life and stands_still(old self, self)

  @cord_out = none
}

// Takes up what another tab has saved, without leaving his place on the road.
pub fn Story.take_up(edit self, saved: Life) {
  require saved.is_level_with(@life)
  claim @life == saved and stands_still(old self, self)

  // The news of his latest step would no longer be true of the cord.
  if saved.tied != @life.tied and edit @cord_out is some(:tying(tying)) { tying.latest = none }
  @life = saved
}

// Another tab has moved the story on. It shouldn't take a cord out of the same runner's hands.
pub fn Story.keep_cord_out(edit self, earlier: Story) {
  claim @life == old @life and stands_still(old self, self)

  is_same_runner =
    @life.generation() == earlier.life.generation() and @life.errand >= earlier.life.errand
  if not is_same_runner { return }
  match earlier.cord_out {
    some(:tying(_)) => @take_out_own_cord()
    some(:feeling(_)) => if @can_have_cord_out() { @cord_out = earlier.cord_out }
    none => {}
  }
}

// He's at the same spot and hour, and at the same knot of the bundle.
spec fn stands_still(earlier: Story, later: Story) -> Bool {
  later.life.is_level_with(earlier.life)
    and later.bearer == earlier.bearer
    and later.clock_ms == earlier.clock_ms
    and later.stage == earlier.stage
    and later.stage_ms == earlier.stage_ms
    and later.reading == earlier.reading
    and later.counted == earlier.counted
    and later.gaze_ms == earlier.gaze_ms
}

pub fn Story.advance(edit self, ms: Tick) {
  // A cord that's out stops the pass, and so does a pause, in which no time goes by.
  spec is_stopped = old @cord_out is not none or ms == 0
  claim if is_stopped { identical(self, old self) } else { @clock_ms == old @clock_ms + ms }
  claim is_stopped or @stage_ms == if @stage == old @stage { old @stage_ms + ms } else { 0 }
  claim old @life.errand <= @life.errand <= old @life.errand + 1

  // He keeps to the cord that was touched until the next trumpet.
  claim if old @reading is some(reading) and @stage != :announced { @reading == reading }
  claim if old @reading is none and @reading is some(reading) { stops_made(reading) == 0 }

  // He hands the bundle over as soon as he has made the crossing and finished his count.
  claim if old @stage == :carrying and not is_stopped {
    has_crossed = old @stage_ms + ms >= old @life.crossing_ms()
    @stage == if has_crossed and not @is_counting_bundle() { :handing_over } else { :carrying }
  }

  // The runner changes only at a farewell, when he's 55. He hands down just his newest keepsake.
  claim if old @stage == :heir_coming and @stage == :farewell {
    old @life.age() == 55
      and @life.age() == 16
      and @life.home() != old @life.home()
      and @life.keepsakes.size <= 1
      and @life.keepsakes.last() == (old @life.keepsakes).last()
  } else {
    @life.generation() == old @life.generation()
  }

  // Time changes his cord and the rafter only at his farewell, which hangs just what he left.
  claim if old @stage == :heir_coming and @stage == :farewell {
    @life.tied is none
      and if (old @life.tied)?.message() is some(cord) {
        @life.rafter
          == hang(old @life.rafter, HungCord { generation: old @life.generation(), cord })
      } else {
        @life.rafter == old @life.rafter
      }
  } else {
    @life.tied == old @life.tied and @life.rafter == old @life.rafter
  }

  // He forgets nothing while he serves, and the boy remembers only his keepsake.
  claim every good: Good {
    @life.remembers(good)
      == (@life.keepsakes.has(:good(good))
        or (@life.generation() == old @life.generation() and (old @life).remembers(good)))
  }

  // What a traveler has corrected stays corrected for as long as he runs.
  claim if @life.generation() == old @life.generation() {
    every subject in old @life.keepsakes { @life.keepsakes.has(subject) }
  }

  // Who comes once the bundle has gone on.
  claim if old @stage == :handing_over and @stage != old @stage { @stage == visit_due(old self) }

  // No stage is cut short, and only a count, a pause or a cord that's out keeps the story waiting.
  claim if old @ms_left() > ms { @stage == old @stage }
  claim if old @ms_left() <= ms and not @is_counting_bundle() and not is_stopped {
    @stage != old @stage
  }

  // A traveler never goes by without leaving the gift.
  claim if old @stage is :traveler_coming(gift) and @stage != old @stage {
    @stage == :gift_given(gift) and @life.keepsakes.has(gift)
  }

  // Nothing but a traveler's gift corrects anything.
  claim every subject in @life.keepsakes {
    (old @life.keepsakes).has(subject) or old @stage == :traveler_coming(subject)
  }

  if @cord_out is not none or ms == 0 { return }
  @clock_ms += ms
  @stage_ms += ms
  if @reading is none and @stage_ms >= patience_ms { @touch(@bundle.cords[0].good) }

  // He won't part with a bundle in the middle of a count.
  if @stage_ms >= @stage_length_ms() and not @is_counting_bundle() { @finish_stage() }
}

spec fn visit_due(story: Story) -> Stage {
  reading = story.reading else return :resting
  (good, place) = (Subject.good(reading.cord.good), Subject.place(story.bundle.place))
  match (story.life.age(), story.life.keepsakes.has(good), story.life.keepsakes.has(place)) {
    (19 | 28 | 49, false, _) | (40, false, true) => :traveler_coming(good)
    (19 | 28 | 49, true, false) | (40, _, false) => :traveler_coming(place)
    (55, _, _) => :heir_coming
    else => :resting
  }
}

fn Story.finish_stage(edit self) {
  proved require @cord_out is none
  proved require @stage != :carrying or @reading?.is_done == true

  next: Stage = match @stage {
    :announced => :carrying
    :carrying => :handing_over
    :handing_over => @stage_after_handing_over()
    :traveler_coming(gift) => :gift_given(gift)
    :heir_coming => :farewell
    :gift_given(_) | :farewell => :resting
    :resting => :announced
  }

  // A gift and the end of its errand come in one step, so that a reload can't fall between them.
  if next is :gift_given(gift) { @life.keep(gift) }
  if next is :gift_given(_) | :farewell | :resting and @life.errand == @bearer.errand {
    @life.finish_errand()
  }

  if next == :announced {
    @bearer = @life
    @bundle = bundle.for_errand(@life.errand)
    @reading = none
    @counted = []
  }

  @stage = next
  @stage_ms = 0
}

fn Story.stage_after_handing_over(self) -> Stage {
  if @life.is_last_errand() { return :heir_coming }
  if @life.meets_traveler() and @fitting_gift() is some(gift) { return :traveler_coming(gift) }
  :resting
}

// A traveler hears what he's picturing, and puts that right. At 40 he asks about the place itself.
fn Story.fitting_gift(self) -> Subject? {
  good = Subject.good((try @reading).cord.good)
  place = Subject.place(@bundle.place)
  choices = if @life.age() == 40 { [place, good] } else { [good, place] }
  choices.first_where(subject => not @life.keepsakes.has(subject))
}
