// Which moments of the story make a sound.
import ./knots { Knot }
import ./story { Story }

pub type Cue = trumpet | knot(Knot) | vision | gift | farewell

pub fn cue_between(earlier: Story, later: Story) -> Cue? {
  if later.stage != earlier.stage {
    match later.stage {
      :announced => return :trumpet
      :gift_given(_) => return :gift
      :farewell => return :farewell
      else => {}
    }
  }

  (was, now) = (try earlier.reading, try later.reading)
  if now.felt > was.felt { return :knot(now.knots[now.felt - 1]) }
  if now.is_done and not was.is_done { :vision } else { none }
}
