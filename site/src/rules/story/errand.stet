// The stages of an errand as time goes by, and who comes at its end.
part of story

// If nobody has touched a cord by this time in his run, he feels the first one himself.
const patience_ms = 11_000

pub fn Story.stage_length_ms(self) -> Int {
  match @stage {
    :announced => 3500
    :carrying => @life.crossing_ms()
    :handing_over => 3500
    :traveler_coming(_) | :heir_coming => 7000
    :gift_given(_) | :farewell => 13_000
    :resting => 4000
  }
}

pub fn Story.ms_left(self) -> Int { max(@stage_length_ms() - @stage_ms, 0) }

// Returns the part of `whole` that matches how much of this stage has gone by.
pub fn Story.share_of(self, whole: u16) -> Int {
  claim 0 <= result <= whole

  min(@stage_ms, @stage_length_ms()) * whole / @stage_length_ms()
}

pub fn Story.advance(edit self, ms: Tick) {
  // A cord that's out stops the pass, and so does a pause, in which no time goes by.
  spec is_stopped = old @cord_out is not none or ms == 0
  claim if is_stopped { identical(self, old self) } else { @clock_ms == old @clock_ms + ms }
  claim is_stopped or @stage_ms == if @stage == old @stage { old @stage_ms + ms } else { 0 }
  claim old @life.errand <= @life.errand <= old @life.errand + 1

  // He keeps to the cord that was touched until the next trumpet.
  claim if old @reading is some(reading) and @stage != :announced { @reading == reading }
  claim if old @reading is none and @reading is some(reading) { stops_made(reading) == 0 }

  // He hands the bundle over as soon as he has made the crossing and finished his count.
  claim if old @stage == :carrying and not is_stopped {
    has_crossed = old @stage_ms + ms >= old @life.crossing_ms()
    @stage == if has_crossed and not @is_counting_bundle() { :handing_over } else { :carrying }
  }

  // The runner changes only at a farewell, when he's 55. He hands down just his newest keepsake.
  claim if old @stage == :heir_coming and @stage == :farewell {
    old @life.age() == 55
      and @life.age() == 16
      and @life.home() != old @life.home()
      and @life.keepsakes.size <= 1
      and @life.keepsakes.last() == (old @life.keepsakes).last()
  } else {
    @life.generation() == old @life.generation()
  }

  // Time changes his cord and the rafter only at his farewell, which hangs just what he left.
  claim if old @stage == :heir_coming and @stage == :farewell {
    @life.tied is none
      and if (old @life.tied)?.message() is some(cord) {
        @life.rafter
          == hang(old @life.rafter, HungCord { generation: old @life.generation(), cord })
      } else {
        @life.rafter == old @life.rafter
      }
  } else {
    @life.tied == old @life.tied and @life.rafter == old @life.rafter
  }

  // He forgets nothing while he serves, and the boy remembers only his keepsake.
  claim every good: Good {
    @life.remembers(good)
      == (@life.keepsakes.has(:good(good))
        or (@life.generation() == old @life.generation() and (old @life).remembers(good)))
  }

  // What a traveler has corrected stays corrected for as long as he runs.
  claim if @life.generation() == old @life.generation() {
    every subject in old @life.keepsakes { @life.keepsakes.has(subject) }
  }

  // Who comes once the bundle has gone on.
  claim if old @stage == :handing_over and @stage != old @stage { @stage == visit_due(old self) }

  // No stage is cut short, and only a count, a pause or a cord that's out keeps the story waiting.
  claim if old @ms_left() > ms { @stage == old @stage }
  claim if old @ms_left() <= ms and not @is_counting_bundle() and not is_stopped {
    @stage != old @stage
  }

  // A traveler never goes by without leaving the gift.
  claim if old @stage is :traveler_coming(gift) and @stage != old @stage {
    @stage == :gift_given(gift) and @life.keepsakes.has(gift)
  }

  // Nothing but a traveler's gift corrects anything.
  claim every subject in @life.keepsakes {
    (old @life.keepsakes).has(subject) or old @stage == :traveler_coming(subject)
  }

  if @cord_out is not none or ms == 0 { return }
  @clock_ms += ms
  @stage_ms += ms
  if @reading is none and @stage_ms >= patience_ms { @touch(@bundle.cords[0].good) }

  // He won't part with a bundle in the middle of a count.
  if @stage_ms >= @stage_length_ms() and not @is_counting_bundle() { @finish_stage() }
}

spec fn visit_due(story: Story) -> Stage {
  reading = story.reading else return :resting
  (good, place) = (Subject.good(reading.cord.good), Subject.place(story.bundle.place))
  match (story.life.age(), story.life.keepsakes.has(good), story.life.keepsakes.has(place)) {
    (19 | 28 | 49, false, _) | (40, false, true) => :traveler_coming(good)
    (19 | 28 | 49, true, false) | (40, _, false) => :traveler_coming(place)
    (55, _, _) => :heir_coming
    else => :resting
  }
}

fn Story.finish_stage(edit self) {
  proved require @cord_out is none
  proved require @stage != :carrying or @reading?.is_done == true

  next: Stage = match @stage {
    :announced => :carrying
    :carrying => :handing_over
    :handing_over => @stage_after_handing_over()
    :traveler_coming(gift) => :gift_given(gift)
    :heir_coming => :farewell
    :gift_given(_) | :farewell => :resting
    :resting => :announced
  }

  // A gift and the end of its errand come in one step, so that a reload can't fall between them.
  if next is :gift_given(gift) { @life.keep(gift) }
  if next is :gift_given(_) | :farewell | :resting and @life.errand == @bearer.errand {
    @life.finish_errand()
  }

  if next == :announced {
    @bearer = @life
    @bundle = bundle.for_errand(@life.errand)
    @reading = none
    @counted = []
  }

  @stage = next
  @stage_ms = 0
}

fn Story.stage_after_handing_over(self) -> Stage {
  if @life.is_last_errand() { return :heir_coming }
  if @life.meets_traveler() and @fitting_gift() is some(gift) { return :traveler_coming(gift) }
  :resting
}

// A traveler hears what he's picturing, and puts that right. At 40 he asks about the place itself.
fn Story.fitting_gift(self) -> Subject? {
  good = Subject.good((try @reading).cord.good)
  place = Subject.place(@bundle.place)
  choices = if @life.age() == 40 { [place, good] } else { [good, place] }
  choices.first_where(subject => not @life.keepsakes.has(subject))
}
