// A cord that's out: his own, or one from the rafter. The story stands still until it's put away.
import ./life { Life }
import ./rafter { HungCord }
import ./reading { Reading, change_ms, settled_ms }
import ./trying { Try, try_after }
import ./tying { OwnCount, Step }

// A step that was asked for, and what his cord said before it.
pub data Attempt { step: Step, count: OwnCount }

// `pictured_ms` is how long the thing that his cord counts has been in the sky.
pub data Tying { latest: Attempt? = none, pictured_ms: Int = 0 }

pub type Feeling { pub readonly hung: HungCord, pub readonly reading: Reading }
  // He feels the very cord that was left.
  claim @reading.cord == @hung.cord

pub fn Feeling.new(hung: HungCord) -> Feeling { Feeling { hung, reading: Reading(hung.cord) } }
pub fn Feeling.hurry(edit self) { @reading.feel_next() }

pub fn Feeling.try_so_far(self, life: Life) -> Try? {
  if @reading.is_done { try_after(life, @hung, @reading.idle_ms) } else { none }
}

// Says whether the clouds have become his own picture.
pub fn Feeling.has_taken_shape(self, life: Life) -> Bool {
  match @try_so_far(life) {
    some(:holding(_, _)) => false
    some(:dropped(_, ms)) => ms >= change_ms
    none => @reading.has_taken_shape()
  }
}

pub type CordOut = tying(Tying) | feeling(Feeling)

// Returns the generation of the runner whose cord it is.
pub fn CordOut.tied_by(self, life: Life) -> Size {
  match self {
    :tying(_) => life.generation()
    :feeling(feeling) => feeling.hung.generation
  }
}

// He needn't feel his own cord to know what it says. A bare one has nothing to read.
pub fn CordOut.reading(self, life: Life) -> Reading? {
  match self {
    :tying(tying) => Reading.finished(try life.tied?.message(), tying.pictured_ms)
    :feeling(feeling) => feeling.reading
  }
}

pub fn CordOut.advance(edit self, life: Life, ms: Int) {
  match edit self {
    :tying(tying) => tying.pictured_ms = if life.own_count() == 0 {
      0
    } else {
      min(tying.pictured_ms + ms, settled_ms)
    }
    :feeling(feeling) => feeling.reading.advance(ms)
  }
}
