// Which moments of the story make a sound.
import ./knots { Knot }
import ./story { Story }

pub type Cue = trumpet | knot(Knot) | vision | gift | farewell

pub fn cue_between(earlier: Story, later: Story) -> Cue? {
  // An announcement, a gift or a farewell is heard just once, however the story came to it.
  spec is_starting = earlier.stage_ms == 0 and later.clock_ms > earlier.clock_ms
  claim (result == :trumpet) == (is_starting and earlier.stage == :announced)
  claim (result == :gift) == (is_starting and earlier.stage is :gift_given(_))
  claim (result == :farewell) == (is_starting and earlier.stage == :farewell)

  if earlier.stage_ms == 0 and later.clock_ms > earlier.clock_ms {
    match earlier.stage {
      :announced => return :trumpet
      :gift_given(_) => return :gift
      :farewell => return :farewell
      else => {}
    }
  }

  // His own cord's knots are tied, and not felt.
  if later.cord_out is some(:tying(_)) { return none }
  (was, now) = (try earlier.reading_on_show(), try later.reading_on_show())
  if now.felt > was.felt { return :knot(now.knots[now.felt - 1]) }
  if now.is_done and not was.is_done { :vision } else { none }
}
