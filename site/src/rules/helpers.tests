import ./bundle { Cord, Good }
import ./life { Life }
import ./rafter { HungCord }
import ./story { Stage, Story }

pub const wamans_fish = HungCord { generation: 0, cord: Cord { good: :fish, count: 102 } }

pub fn play(edit story: Story, ms: Int) {
  for _ in 0..ms / 100 {
    story.advance(100)
    story.daydream(100)
  }
}

pub fn play_until(edit story: Story, stage: Stage) {
  for _ in 0..2000 {
    if story.stage == stage { return }
    play(edit story, 100)
  }

  panic("that stage never came")
}

// Returns a story in which he has counted a cord, and its clouds have had time to take shape.
pub fn picturing(life: Life, good: Good) -> Story {
  var story = Story(life)
  play_until(edit story, :carrying)
  story.touch(good)
  for _ in 0..200 { story.daydream(100) }
  story
}

// Returns a story in which his thumb has just got to the end of a hung cord.
pub fn having_felt(life: Life, hung: HungCord) -> Story {
  var story = Story(life)
  story.touch_hung(hung)
  while story.is_counting_cord_on_show() { play(edit story, 100) }
  story
}
