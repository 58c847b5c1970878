// Feeling down one cord, a knot at a time.
import ./bundle { Cord }
import ./knots { Knot, tie, total }
import ./trying { try_over_ms }

// How long his thumb takes to reach the next knot, or the end of the cord.
pub const slide_ms = 600

// How long a cloud takes to change its shape.
pub const change_ms = 1200

// After this a finished reading stops changing, so that a paused page has nothing to repaint. A try
// is the longest thing that can follow a count.
pub const settled_ms = try_over_ms

// He has passed `felt` knots. `idle_ms` is the time since the last of them, or since he finished.
pub type Reading {
  pub readonly cord: Cord,
  pub readonly knots: List<Knot>,
  pub readonly felt: Size,
  pub readonly is_done: Bool,
  pub readonly idle_ms: Int,
}
  // He feels the very knots that the cord is drawn with, and not just some with the same sum.
  claim @knots == tie(@cord.count)
  claim total(@knots) == @cord.count
  claim @felt <= @knots.size
  claim if @is_done { @felt == @knots.size }

pub fn Reading.new(cord: Cord) -> Reading {
  claim result.cord == cord and result.felt == 0 and not result.is_done

  Reading { cord, knots: tie(cord.count), felt: 0, is_done: false, idle_ms: 0 }
}

pub fn Reading.finished(cord: Cord, idle_ms: Int) -> Reading {
  knots = tie(cord.count)
  Reading { cord, knots, felt: knots.size, is_done: true, idle_ms }
}

// What the knots that he has passed add up to. The sky shows this many clouds.
pub fn Reading.tally(self) -> Int {
  claim result == tie(@cord.count)[..@felt].sum(knot => knot.worth)
  claim 0 <= result <= @cord.count
  claim if @is_done { result == @cord.count }

  total(@knots[..@felt])
}

pub fn Reading.has_taken_shape(self) -> Bool { @is_done and @idle_ms >= change_ms }

// Moves his thumb to the next knot. Only at the cord's end does he know that there are no more.
pub fn Reading.feel_next(edit self) {
  claim @cord == old @cord
  claim if old @felt < @knots.size { @felt == old @felt + 1 and not @is_done } else { @is_done }

  if @is_done { return }
  if @felt < @knots.size { @felt += 1 } else { @is_done = true }
  @idle_ms = 0
}

pub fn Reading.advance(edit self, ms: Int) {
  // However long a frame takes, he neither skips a knot nor goes back over one.
  claim @cord == old @cord and old @felt <= @felt <= old @felt + 1
  claim if old @is_done { @is_done }
  claim keeps_pace(old self, self, ms)

  @idle_ms = min(@idle_ms + ms, settled_ms)
  if @idle_ms >= slide_ms { @feel_next() }
}

// How many times his thumb has stopped: once on each knot, and once at the end of the cord.
pub spec fn stops_made(reading: Reading) -> Int {
  reading.felt + if reading.is_done { 1 } else { 0 }
}

// His thumb makes its next stop just when the time for that is up, so every count comes to an end.
pub spec fn keeps_pace(earlier: Reading, later: Reading, ms: Int) -> Bool {
  if earlier.is_done { return later.is_done }
  if earlier.idle_ms + ms >= slide_ms {
    stops_made(later) == stops_made(earlier) + 1 and later.idle_ms == 0
  } else {
    stops_made(later) == stops_made(earlier) and later.idle_ms == earlier.idle_ms + ms
  }
}
