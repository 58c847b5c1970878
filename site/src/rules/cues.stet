// Which moments of the story make a sound.
import ./knots { Knot }
import ./story { Story, Tick }

pub type Cue = trumpet | knot(Knot) | vision | gift | farewell

pub fn cue_between(earlier: Story, later: Story) -> Cue? {
  if later.stage != earlier.stage {
    match later.stage {
      :announced => return :trumpet
      :gift_given(_) => return :gift
      :farewell => return :farewell
      else => {}
    }
  }

  (was, now) = (try earlier.reading, try later.reading)
  if now.felt > was.felt { return :knot(now.knots[now.felt - 1]) }
  if now.is_done and not was.is_done { :vision } else { none }
}

// However the story came to a runner's announcement, a gift or a farewell, it's heard just once.
pub proof fn each_arrival_sounds_once(story: Story, ms: Tick) {
  spec cue = cue_between(story, having_played(story, ms))
  spec is_starting = story.stage_ms == 0 and ms > 0
  claim (cue == :trumpet) == (is_starting and story.stage == :announced)
  claim (cue == :gift) == (is_starting and story.stage is :gift_given(_))
  claim (cue == :farewell) == (is_starting and story.stage == :farewell)
}

fn having_played(take story: Story, ms: Tick) -> Story {
  story.advance(ms)
  story.daydream(ms)
  story
}
