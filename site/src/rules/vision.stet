// What's in the sky at this point in the story.
import ./bundle { Good, Subject }
import ./cord_out { Feeling }
import ./guesses { Figure, Piece }
import ./imagination { imagine }
import ./life { Life }
import ./rafter { HungCord }
import ./reading { change_ms }
import ./sights { has_seen }
import ./story { Story }
import ./trying { Try, guess_to_try }

// A cloud that's on its way from one figure to another, where none is a plain cloud.
pub data Change { from: Figure? = none, to: Figure? = none, share: F64 = 1.0 }

// A count takes shape once it's finished, and takes another when a gift or a new runner comes. A
// hung cord's count may go by way of the old man's guess.
pub fn change_in(story: Story, subject: Subject) -> Change {
  // He never pictures a shape that he hasn't seen. What fades at a farewell is the old man's.
  claim is_known_to(story.life, result.to)
  claim is_known_to(if story.stage == :farewell { story.bearer } else { story.life }, result.from)

  // What has been put right never turns back into a guess while he serves, even for a moment.
  spec is_same_man = story.life.generation() == story.bearer.generation()
  claim if is_counted(story) and is_same_man and story.bearer.keepsakes.has(subject) {
    is_real(result.to, subject) and (result.from is none or is_real(result.from, subject))
  }

  // That goes for a hung cord too, whatever the runner who tied it made of the thing.
  claim if is_counted(story) and story.cord_out is not none and story.life.keepsakes.has(subject) {
    is_real(result.to, subject) and result.from is none
  }

  reading = story.reading_on_show() else return Change {}
  if not reading.is_done { return Change {} }
  his_own = imagine(story.life, subject)
  match try_for(story, subject) {
    some(:holding(old_guess, ms)) => Change { to: old_guess, share: share_after(ms) }
    some(:dropped(old_guess, ms)) => Change { from: old_guess, to: his_own, share: share_after(ms) }
    none if story.stage is :gift_given(_) | :farewell => Change {
      from: imagine(story.bearer, subject),
      to: his_own,
      share: share_after(story.stage_ms),
    }
    none => Change { to: his_own, share: share_after(reading.idle_ms) }
  }
}

fn try_for(story: Story, subject: Subject) -> Try? {
  some(:feeling(feeling)) = story.cord_out else return none
  if subject == :good(feeling.hung.cord.good) { feeling.try_so_far(story.life) } else { none }
}

// The claims have their own copies of the times that README.md promises, so that a slip in the
// code's times can't change them too.
const formed_within_ms = 2000
const guess_stays_ms = 5000

pub proof fn clouds_are_plain_until_the_count_ends(story: Story, subject: Subject) {
  require not is_counted(story)
  claim change_in(story, subject) == Change {}
}

// With nothing to try, a finished count goes straight to his own picture. At a gift or a farewell
// it gets there from the picture that it had before.
pub proof fn a_count_becomes_his_own_picture(story: Story, subject: Subject) {
  require is_counted(story) and guess_due(story, subject) is none

  spec (change, his_own) = (change_in(story, subject), imagine(story.life, subject))
  claim if story.stage is :gift_given(_) | :farewell {
    change.from == imagine(story.bearer, subject) and forms(change, his_own, story.stage_ms)
  } else {
    change.from is none and forms(change, his_own, since_count_ms(story))
  }
}

// In a try, plain clouds first become the old guess, and stay so for five seconds.
pub proof fn the_old_guess_comes_first(story: Story, subject: Subject, old_guess: Figure) {
  require guess_due(story, subject) == old_guess and since_count_ms(story) < guess_stays_ms

  spec change = change_in(story, subject)
  claim change.from is none and forms(change, old_guess, since_count_ms(story))
}

// Then the old guess becomes his own picture.
pub proof fn his_own_picture_follows(story: Story, subject: Subject, old_guess: Figure) {
  require guess_due(story, subject) == old_guess and since_count_ms(story) >= guess_stays_ms

  spec change = change_in(story, subject)
  claim change.from == old_guess
    and forms(change, imagine(story.life, subject), since_count_ms(story) - guess_stays_ms)
}

// The cloud is becoming this figure, and after two seconds nothing is left of its earlier shape.
spec fn forms(change: Change, figure: Figure, changing_ms: Int) -> Bool {
  change.to == figure and (changing_ms < formed_within_ms or change.share == 1.0)
}

spec fn is_counted(story: Story) -> Bool { story.reading_on_show()?.is_done == true }
spec fn since_count_ms(story: Story) -> Int { story.reading_on_show()?.idle_ms else 0 }

// An old guess is only for the things on a hung cord that he has felt to its end, and so is never
// for their place, a bundle's cord or his own.
spec fn guess_due(story: Story, subject: Subject) -> Figure? {
  some(:feeling(feeling)) = story.cord_out else return none
  is_due = feeling.reading.is_done and subject == :good(feeling.hung.cord.good)
  if is_due { guess_to_try(story.life, feeling.hung) } else { none }
}

spec fn is_known_to(life: Life, cloud: Figure?) -> Bool {
  figure = cloud else return true
  every piece in figure.pieces { has_seen(life, piece.shape) }
}

spec fn is_real(cloud: Figure?, subject: Subject) -> Bool {
  cloud is some(figure) and figure.pieces == [Piece { shape: :real(subject) }]
}

// Until a count's clouds have taken shape, touching its cord or the pass never sets it back.
pub proof fn hurrying_never_undoes_a_count(story: Story, subject: Subject, good: Good) {
  spec change = change_in(story, subject)
  spec is_forming = change.to is none or change.share < 1.0
  spec is_hurrying = good == story.cord_at_hand() or story.reading?.cord.good == good
  claim if story.reading is some(earlier) and is_forming and is_hurrying {
    having_touched(story, good).reading is some(later)
      and later.cord == earlier.cord
      and later.felt >= earlier.felt
      and (later == earlier or not earlier.is_done)
  }

  prove if story.can_touch_bundle() and story.reading?.has_taken_shape() == true { not is_forming }
}

fn having_touched(take story: Story, good: Good) -> Story {
  story.touch(good)
  story
}

// From a hung cord's end, the sky has its whole count, and a touch does nothing until the clouds
// are his own picture. After that a touch starts it over.
pub proof fn a_touch_waits_for_his_own_picture(story: Story, feeling: Feeling) {
  require story.cord_out == :feeling(feeling) and feeling.reading.is_done
  require story.life.rafter.has(feeling.hung)

  spec subject = Subject.good(feeling.hung.cord.good)
  spec change = change_in(story, subject)
  spec is_his_own = change.to == imagine(story.life, subject) and change.share == 1.0
  spec touched = having_touched_hung(story, feeling.hung)
  claim story.reading_on_show()?.tally() == feeling.hung.cord.count
  claim if is_his_own {
    touched.cord_out == :feeling(Feeling(feeling.hung))
  } else {
    touched == story
  }
}

fn having_touched_hung(take story: Story, hung: HungCord) -> Story {
  story.touch_hung(hung)
  story
}

// How far the distant place has risen from behind the hills, from 0 to 1. It sinks as he rests.
pub fn rise_of_place(story: Story) -> F64 {
  spec has_settled = is_counted(story) and since_count_ms(story) >= formed_within_ms
  claim if has_settled and (story.stage != :resting or story.cord_out is not none) { result == 1.0 }

  reading = story.reading_on_show() else return 0.0
  if not reading.is_done { return 0.0 }
  share_after(if is_fading(story) { story.ms_left() } else { reading.idle_ms })
}

// How solid the counted clouds are, from 0 to 1. They all fade together before the next trumpet.
pub fn solidity(story: Story) -> F64 {
  claim if story.stage != :resting or story.ms_left() >= 2000 or story.cord_out is not none {
    result == 1.0
  }

  if is_fading(story) { share_after(story.ms_left()) } else { 1.0 }
}

fn is_fading(story: Story) -> Bool { story.stage == :resting and story.cord_out is none }

fn share_after(ms: Int) -> F64 {
  claim (result == 1.0) == (ms >= change_ms)

  F64(min(ms, change_ms)) / F64(change_ms)
}
