// The whole picture of the pass, from the back to the front.
import ../rules/story { Story, look_up_ms }
import ./cast { draw_cast }
import ./daydream
import ./lighting { light_on }
import ./picture { Picture }
import ./scenery { Scenery, draw_keepsakes, draw_roadside }
import ./sky
import ./terrain { pass_height, pass_width }

pub fn draw_pass(scenery: Scenery, story: Story) -> Picture {
  (clock, gaze) = (story.clock_ms, story.gaze_on_show())
  camera = story.runner_x() - pass_width / 2
  var frame = Picture(pass_width, pass_height)
  frame.paste(scenery.sky, 0, 0, light_on(:sky, clock))
  sky.draw_stars(edit frame, clock)

  // As he looks up, the peaks sink and the ordinary clouds fade, so the sky is clear for a count.
  sky.draw_passers_by(edit frame, clock, 16 - 16 * gaze / look_up_ms)
  scenery.draw_peaks(edit frame, camera, 54 * gaze / look_up_ms, clock)
  daydream.draw_place(edit frame, story, camera)
  scenery.draw_land(edit frame, camera, clock)
  draw_roadside(edit frame, story.life.home(), camera, clock)
  draw_keepsakes(edit frame, story.life_on_show().keepsakes, camera)
  draw_cast(edit frame, story, camera)
  sky.draw_weather(edit frame, camera, clock)
  daydream.draw_count(edit frame, story)
  frame
}
