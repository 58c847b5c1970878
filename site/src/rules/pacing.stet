// How fast the story goes, and what one frame does to it.
import ./life { Life }
import ./reading { keeps_pace }
import ./story { Story }

// A hidden tab gets no frames, and the story waits for it rather than leaping ahead.
pub const longest_frame_ms = 250

pub type FrameMs = Int where 0 <= it <= longest_frame_ms

// His thumb still moves while the pass is paused, so that a cord can be counted at leisure.
pub table Pace | pass_speed: Int | thumb_speed: Int {
  paused       | 0               | 1
  steady       | 1               | 1
  hurried      | 8               | 8
}

pub fn play_frame(edit story: Story, pace: Pace, ms: FrameMs) {
  // While Pause is down the story never moves on, wherever he stands.
  claim if pace == :paused {
    story.stage == old story.stage
      and story.stage_ms == old story.stage_ms
      and story.clock_ms == old story.clock_ms
      and story.bundle == old story.bundle
      and story.can_touch_bundle() == old story.can_touch_bundle()
      and story.life == Life { ..old story.life, felt: story.life.felt }
  }

  // He can still count.
  claim if pace == :paused and old story.cord_out is none and old story.reading is some(earlier) {
    story.reading is some(later) and keeps_pace(earlier, later, ms)
  }

  // Once it's let go, he hands over as soon as he has arrived and isn't counting.
  spec is_ready =
    old story.can_touch_bundle() and old story.ms_left() == 0 and old story.reading?.is_done == true
  claim if pace != :paused and ms > 0 and is_ready { story.stage == :handing_over }

  story.advance(ms * pace.pass_speed)
  story.daydream(ms * pace.thumb_speed)
}
