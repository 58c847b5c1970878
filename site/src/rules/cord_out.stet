// A cord that's out: his own, or one from the rafter. The story stands still until it's put away.
import ./imagination { guess_to_try }
import ./life { Life }
import ./rafter { HungCord }
import ./reading { Reading, change_ms, settled_ms }
import ./tying { OwnCount, Step }

// How long after a hung cord's count he keeps to the guess of the runner who tied it.
pub const trial_ms = 5000

// A step that was asked for, and what his cord said before it.
pub data Attempt { step: Step, count: OwnCount }

// `pictured_ms` is how long the thing that his cord counts has been in the sky.
pub data Tying { latest: Attempt? = none, pictured_ms: Int = 0 }

pub type Feeling { pub readonly hung: HungCord, pub readonly reading: Reading }
  // He feels the very cord that was left.
  claim @reading.cord == @hung.cord

pub fn Feeling.new(hung: HungCord) -> Feeling { Feeling { hung, reading: Reading(hung.cord) } }
pub fn Feeling.hurry(edit self) { @reading.feel_next() }

pub fn Feeling.is_trying_guess(self, life: Life) -> Bool {
  @reading.is_done and @reading.idle_ms < trial_ms and guess_to_try(life, @hung) is not none
}

// Says whether the clouds have become his own picture.
pub fn Feeling.has_taken_shape(self, life: Life) -> Bool {
  start_ms = if guess_to_try(life, @hung) is none { 0 } else { trial_ms }
  @reading.is_done and @reading.idle_ms >= start_ms + change_ms
}

pub type CordOut = tying(Tying) | feeling(Feeling)

// He needn't feel his own cord to know what it says. A bare one has nothing to read.
pub fn CordOut.reading(self, life: Life) -> Reading? {
  match self {
    :tying(tying) => Reading.finished(try life.tied?.message(), tying.pictured_ms)
    :feeling(feeling) => feeling.reading
  }
}

pub fn CordOut.advance(edit self, life: Life, ms: Int) {
  match edit self {
    :tying(tying) => tying.pictured_ms = if life.own_count() == 0 {
      0
    } else {
      min(tying.pictured_ms + ms, settled_ms)
    }
    :feeling(feeling) => feeling.reading.advance(ms)
  }
}
