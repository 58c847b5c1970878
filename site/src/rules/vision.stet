// What's in the sky at this point in the story.
import ./bundle { Good, Subject }
import ./guesses { Figure, Piece }
import ./imagination { guess_to_try, imagine }
import ./cord_out { Feeling, trial_ms }
import ./life { Life }
import ./rafter { HungCord }
import ./reading { change_ms }
import ./sights { has_seen }
import ./story { Story }

// A cloud that's on its way from one figure to another, where none is a plain cloud.
pub data Change { from: Figure? = none, to: Figure? = none, share: F64 = 1.0 }

// A count takes shape once it's finished, and takes another when a gift or a new runner comes. A
// hung cord's count may go by way of the old man's guess.
pub fn change_in(story: Story, subject: Subject) -> Change {
  spec is_counted = story.reading_on_show()?.is_done == true
  spec is_retold = story.stage is :gift_given(_) | :farewell
  spec old_guess = guess_due(story, subject)
  spec since_count_ms = story.reading_on_show()?.idle_ms else 0
  spec has_tried = old_guess is not none and since_count_ms >= 5000
  claim if old_guess is not none and not has_tried {
    result.to == old_guess and result.from is none
  } else {
    result.to == if is_counted { some(imagine(story.life, subject)) } else { none }
      and result.from == if is_retold { some(imagine(story.bearer, subject)) } else { old_guess }
  }

  // Nothing is left of the earlier shape after two seconds.
  spec changing_ms = if is_retold {
    story.stage_ms
  } else if has_tried {
    since_count_ms - 5000
  } else {
    since_count_ms
  }

  claim if changing_ms >= 2000 { result.share == 1.0 }

  // He never pictures a shape that he hasn't seen. What fades at a farewell is the old man's.
  claim is_known_to(story.life, result.to)
  claim is_known_to(if story.stage == :farewell { story.bearer } else { story.life }, result.from)

  // What has been put right never turns back into a guess while he serves, even for a moment.
  spec is_same_man = story.life.generation() == story.bearer.generation()
  claim if is_counted and is_same_man and story.bearer.keepsakes.has(subject) {
    is_real(result.to, subject) and (result.from is none or is_real(result.from, subject))
  }

  // That goes for a hung cord too, whatever the runner who tied it made of the thing.
  claim if is_counted and story.cord_out is not none and story.life.keepsakes.has(subject) {
    is_real(result.to, subject) and result.from is none
  }

  reading = story.reading_on_show() else return Change {}
  if not reading.is_done { return Change {} }
  to = imagine(story.life, subject)
  if story.cord_out is some(:feeling(feeling))
      and subject == :good(reading.cord.good)
      and guess_to_try(story.life, feeling.hung) is some(tried) {
    if feeling.is_trying_guess(story.life) {
      return Change { to: tried, share: share_after(reading.idle_ms) }
    }

    return Change { from: tried, to, share: share_after(reading.idle_ms - trial_ms) }
  }

  if story.stage is :gift_given(_) | :farewell {
    Change { from: imagine(story.bearer, subject), to, share: share_after(story.stage_ms) }
  } else {
    Change { to, share: share_after(reading.idle_ms) }
  }
}

// An old guess is only for the things on a hung cord that he has felt to its end, and so is never
// for their place, a bundle's cord or his own.
spec fn guess_due(story: Story, subject: Subject) -> Figure? {
  some(:feeling(feeling)) = story.cord_out else return none
  is_due = feeling.reading.is_done and subject == :good(feeling.hung.cord.good)
  if is_due { guess_to_try(story.life, feeling.hung) } else { none }
}

spec fn is_known_to(life: Life, cloud: Figure?) -> Bool {
  figure = cloud else return true
  every piece in figure.pieces { has_seen(life, piece.shape) }
}

spec fn is_real(cloud: Figure?, subject: Subject) -> Bool {
  cloud is some(figure) and figure.pieces == [Piece { shape: :real(subject) }]
}

// Until a count's clouds have taken shape, touching its cord or the pass never sets it back.
pub proof fn hurrying_never_undoes_a_count(story: Story, subject: Subject, good: Good) {
  spec change = change_in(story, subject)
  spec is_forming = change.to is none or change.share < 1.0
  spec is_hurrying = good == story.cord_at_hand() or story.reading?.cord.good == good
  claim if story.reading is some(earlier) and is_forming and is_hurrying {
    having_touched(story, good).reading is some(later)
      and later.cord == earlier.cord
      and later.felt >= earlier.felt
      and (later == earlier or not earlier.is_done)
  }

  prove if story.can_touch_bundle() and story.reading?.has_taken_shape() == true { not is_forming }
}

fn having_touched(take story: Story, good: Good) -> Story {
  story.touch(good)
  story
}

// From a hung cord's end, the sky has its whole count, and a touch does nothing until the clouds
// are his own picture. After that a touch starts it over.
pub proof fn a_touch_waits_for_his_own_picture(story: Story, feeling: Feeling) {
  require story.cord_out == :feeling(feeling) and feeling.reading.is_done
  require story.life.rafter.has(feeling.hung)

  spec subject = Subject.good(feeling.hung.cord.good)
  spec change = change_in(story, subject)
  spec is_his_own = change.to == imagine(story.life, subject) and change.share == 1.0
  spec touched = having_touched_hung(story, feeling.hung)
  claim story.reading_on_show()?.tally() == feeling.hung.cord.count
  claim if is_his_own {
    touched.cord_out == :feeling(Feeling(feeling.hung))
  } else {
    touched == story
  }
}

fn having_touched_hung(take story: Story, hung: HungCord) -> Story {
  story.touch_hung(hung)
  story
}

// How far the distant place has risen from behind the hills, from 0 to 1. It sinks as he rests.
pub fn rise_of_place(story: Story) -> F64 {
  spec has_settled = story.reading_on_show() is some(felt) and felt.is_done and felt.idle_ms >= 2000
  claim if has_settled and (story.stage != :resting or story.cord_out is not none) { result == 1.0 }

  reading = story.reading_on_show() else return 0.0
  if not reading.is_done { return 0.0 }
  share_after(if is_fading(story) { story.ms_left() } else { reading.idle_ms })
}

// How solid the counted clouds are, from 0 to 1. They all fade together before the next trumpet.
pub fn solidity(story: Story) -> F64 {
  claim if story.stage != :resting or story.ms_left() >= 2000 or story.cord_out is not none {
    result == 1.0
  }

  if is_fading(story) { share_after(story.ms_left()) } else { 1.0 }
}

fn is_fading(story: Story) -> Bool { story.stage == :resting and story.cord_out is none }

fn share_after(ms: Int) -> F64 {
  claim (result == 1.0) == (ms >= change_ms)

  F64(min(ms, change_ms)) / F64(change_ms)
}
