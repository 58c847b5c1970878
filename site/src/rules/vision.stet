// What's in the sky at this point in the story.
import ./bundle { Subject }
import ./guesses { Figure }
import ./imagination { imagine }
import ./story { Story }

const change_ms = 1200

// A cloud that's on its way from one figure to another, where none is a plain cloud.
pub data Change { from: Figure? = none, to: Figure? = none, share: F64 = 1.0 }

// A count takes shape once it's finished, and takes another when a gift or a new runner comes.
pub fn change_in(story: Story, subject: Subject) -> Change {
  reading = story.reading else return Change {}
  if not reading.is_done { return Change {} }
  to = imagine(story.life, subject)
  if story.stage is :gift_given(_) | :farewell {
    Change { from: imagine(story.bearer, subject), to, share: share_after(story.stage_ms) }
  } else {
    Change { to, share: share_after(reading.idle_ms) }
  }
}

// How far the distant place has risen from behind the hills, from 0 to 1. It sinks as he rests.
pub fn rise_of_place(story: Story) -> F64 {
  reading = story.reading else return 0.0
  if not reading.is_done { return 0.0 }
  share_after(if story.stage == :resting { story.ms_left() } else { reading.idle_ms })
}

// How solid the counted clouds are, from 0 to 1. They all fade together before the next trumpet.
pub fn solidity(story: Story) -> F64 {
  if story.stage == :resting { share_after(story.ms_left()) } else { 1.0 }
}

fn share_after(ms: Int) -> F64 { F64(min(ms, change_ms)) / F64(change_ms) }
