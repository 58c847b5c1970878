// Where each of the counted clouds floats. They keep to rows of five, ten or twice ten, so that
// anyone can check the count, and each drifts only within its own patch of sky.
import ./knots { Count }

pub const sky_width = 480
pub const sky_height = 138

// Every cloud figure is drawn in a box of this size, and then enlarged.
pub const figure_width = 20
pub const figure_height = 15

// The top left corner of a cloud's box, and how many times it's enlarged.
pub data Spot { x: Int, y: Int, zoom: Int }

table Formation | zoom: Int | per_row: Int | pitch_x: Int | pitch_y: Int | bob: Int {
  handful       | 4         | 4            | 104          | 80           | 18
  few           | 3         | 5            | 82           | 58           | 10
  herd          | 2         | 10           | 46           | 34           | 2
  crowd         | 1         | 10           | 36           | 19           | 2
  multitude     | 1         | 20           | 23           | 19           | 2
}

table formation_for(count: Count) -> Formation {
  1..=4   => :handful
  5..=10  => :few
  11..=40 => :herd
  41..=70 => :crowd
  else    => :multitude
}

// Returns a spot for each of the first `shown` clouds out of `count`. They drift as `beat` goes up.
pub fn arrange(count: Count, shown: Size, beat: Size) -> List<Spot> {
  require shown <= count
  claim result.size == shown
  claim every spot in result { is_in_sky(spot) }
  claim every later in 0..shown {
    every earlier in 0..later { are_apart(result[earlier], result[later]) }
  }

  List.filled_by(shown, index => spot_for(count, index, beat))
}

fn spot_for(count: Count, index: Size, beat: Size) -> Spot {
  formation = formation_for(count)
  row = index / formation.per_row
  column = index % formation.per_row
  left = (sky_width - min(count, formation.per_row) * formation.pitch_x) / 2
  top = (sky_height - count.ceil_div(formation.per_row) * formation.pitch_y) / 2
  margin = (formation.pitch_x - figure_width * formation.zoom) / 2
  gap_between_tens = if column >= 10 { 8 } else { 0 }
  sway = swing(beat / 2 + row * 11) / 2 - 8
  bob = swing(beat + column * 7) * formation.bob / 16

  Spot {
    x: left + column * formation.pitch_x + margin + gap_between_tens + sway,
    y: top + row * formation.pitch_y + bob,
    zoom: formation.zoom,
  }
}

// Goes from 16 to 0 and back, and rests a moment at each end.
fn swing(beat: Int) -> Int {
  claim 0 <= result <= 16

  ((beat % 40 - 20).abs() - 2).clamp(0, 16)
}

spec fn is_in_sky(spot: Spot) -> Bool {
  spot.x >= 1
    and spot.x + figure_width * spot.zoom < sky_width
    and spot.y >= 1
    and spot.y + figure_height * spot.zoom < sky_height
    and spot.zoom >= 1
}

// Two pixels between the boxes leave room for both outlines.
spec fn are_apart(first: Spot, second: Spot) -> Bool {
  first.x + figure_width * first.zoom + 2 <= second.x
    or first.y + figure_height * first.zoom + 2 <= second.y
}

test "forty clouds are four rows of ten" {
  rows = arrange(40, 40, 0).map(spot => spot.y / 34)
  expect rows == List.filled_by(40, index => index / 10)
}
