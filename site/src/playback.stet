// The page's state: the story, and how fast it's going.
import ./rules/bundle { Good }
import ./rules/life { Life }
import ./rules/story { Story }

// A hidden tab gets no frames, and the story waits for it rather than leaping ahead.
const longest_frame_ms = 250

pub var story = Story(Life {})

task keep_time {
  var last_frame = (await Window.next_frame()).floor()
  loop {
    now = (await Window.next_frame()).floor()
    ms = (now - last_frame).to_int_clamped(0, longest_frame_ms)
    last_frame = now
    @story.advance(ms)
    @story.daydream(ms)
  }
}

pub fn touch(good: Good) { @story.touch(good) }
