// Where he is between the two huts, and the proof that he slows with the years.
part of story

// Where he stands outside each of the two huts.
pub const west_post = 240
pub const east_post = 1440

pub fn Story.runner_x(self) -> Int {
  // He has never been farther than the next hut.
  claim west_post <= result <= east_post

  // His last run ends at his own hut, so even his walk home doesn't take him past the next one.
  claim if @stage is :heir_coming | :farewell { result == west_post }

  // He gets there just when the time for a man of his age is up.
  claim if @stage == :carrying {
    (result == far_post(self)) == (@stage_ms >= @life.crossing_ms())
  }

  covered = match @stage {
    :announced => 0
    :carrying => @share_of(east_post - west_post)
    else => east_post - west_post
  }

  if @bundle.place.is_west { west_post + covered } else { east_post - covered }
}

spec fn far_post(story: Story) -> Int {
  if story.bundle.place.is_west { east_post } else { west_post }
}

spec fn distance_left(story: Story) -> Int { (far_post(story) - story.runner_x()).abs() }

// After the same time on the road an older man is never ahead, and he's still running when a
// younger one arrives.
pub proof fn he_slows_with_the_years(younger: Story, older: Story) {
  require younger.stage == :carrying and older.stage == :carrying
  require younger.life.age() < older.life.age() and younger.stage_ms == older.stage_ms
  claim distance_left(older) >= distance_left(younger)
  claim if younger.stage_ms == younger.life.crossing_ms() {
    distance_left(younger) == 0 and distance_left(older) > 0
  }

  a_longer_crossing_covers_less(
    older.stage_ms,
    younger.life.crossing_ms(),
    older.life.crossing_ms(),
  )
}

proof fn a_longer_crossing_covers_less(ms: Size, quick: Int, slow: Int) {
  require 0 < quick <= slow

  spec road = east_post - west_post
  claim min(ms, slow) * road / slow <= min(ms, quick) * road / quick
}
