// Cords and their knots: the bundle's three, the one that's out in their place, and those on the
// rafter.
import ../rules/bundle { Cord }
import ../rules/cord_out { CordOut }
import ../rules/knots { Knot, tie }
import ../rules/life { home_of }
import ../rules/reading { Reading, slide_ms }
import ../rules/story { Story }
import ./cast { tunic_of }
import ./digits { numeral }
import ./ink { Ink, unwashed }
import ./picture { Picture }

const cord_top = 22
const cord_end = 222

// The buttons in style.css lie over these.
const cord_xs = [34, 69, 104]
const cord_inks = [Ink.maize, Ink.berry, Ink.sky]
const middle = 1

// The numeral of a cord that's out goes a little higher, to leave room for the choice of its thing.
const bundle_numeral_y = cord_end + 13
const cord_out_numeral_y = cord_end + 8

// Gives where the first knot of a kind is tied, and how far apart the rest are.
table zone_of(knot: Knot) -> (Int, Int) {
  :hundred => (46, 10)
  :ten     => (70, 10)
  :one     => (171, 5)
}

// The wool in these takes the cord's color.
const single_knot = Picture.parse("""
  ..wwwww..
  .wwwwkww.
  wwwwkwwww
  wwwkwwwww
  wwkwwwwww
  .wwwwwww.
  ..wwwww..
  """)

const one_turn = Picture.parse("""
  ..wwwwww.
  wwwwwwwww
  wwwwwwwww
  .wwwwww..
  """)

// A long knot can't have just one turn, so a lone one is tied as a figure of eight.
const figure_of_eight = Picture.parse("""
  ..wwwww..
  .wwkkkww.
  .wwkkkww.
  ..wwkww..
  ...www...
  ..wwkww..
  .wwkkkww.
  .wwkkkww.
  ..wwwww..
  """)

const hand = Picture.parse("""
  ....eeeeeeee........
  ..eeeeeeeeeeee......
  .eeeeeeeeeeeeeee....
  .eeee....eeeeeeee...
  .........eeeeeeeee..
  .yyeeeeeeeeeeeeeeee.
  eyyeeeeeeeeeeeeeeee.
  .eeeeeeeeeeeeeeeeeee
  .....eeeeeeeeeeeeeee
  ......eeeeeeeeeeeeee
  ........eeeeeeeeeeee
  ..........eeeeeeeeee
  ..........rrrrrrrrrr
  ..........ywywywywyw
  ..........rrrrrrrrrr
  """)

// Returns how far down the cord each knot is tied.
fn heights_of(knots: [Knot]) -> List<Int> {
  List.filled_by(knots.size, index => {
    (first, spacing) = zone_of(knots[index])
    first + spacing * knots[..index].count(earlier => earlier == knots[index])
  })
}

// A runner's own cord, and the band around his close view, are dyed like his tunic.
pub fn dye_of(generation: Size) -> Ink { tunic_of(home_of(generation)) }

// Each of the close view's three places has its own `lead`, so that the cords swing out of step.
data Swing { clock_ms: Size, lead: Int }

// Where a cord hangs, and its color. One on the rafter doesn't swing.
data Hanging { x: Int, ink: Ink, swing: Swing? = none }

fn in_close_view(place: Int, ink: Ink, clock_ms: Size) -> Hanging {
  Hanging { x: cord_xs[place], ink, swing: Swing { clock_ms, lead: place } }
}

// A cord swings as he runs, and more toward its end.
fn Hanging.x_at(self, y: Int) -> Int {
  swing = @swing else return @x
  phase = F64(swing.clock_ms) / 330.0 - F64(y) / 70.0 + F64(swing.lead)
  @x + (phase.sin() * F64(y - cord_top) / 90.0).round().to_int_clamped(-2, 2)
}

fn draw_dotted_lines(edit frame: Picture) {
  for knot in Knot.all {
    for x in 4..frame.width - 3 by 3 { frame.dot(x, zone_of(knot).0 - 12, :slate) }
  }
}

// A cord on its own stretch of the rafter, with no numeral to give it away.
pub fn draw_hung_cord(cord: Cord, ink: Ink) -> Picture {
  var frame = Picture(63, cord_end + 4)
  x = frame.width / 2
  frame.box(0, cord_top - 11, frame.width, 12, :earth)
  for (left, down) in [(3, 3), (14, 8), (40, 5), (49, 9)] {
    frame.box(left, cord_top - 11 + down, 11, 1, :night)
  }

  frame.box(x - 3, cord_top - 12, 7, 8, ink)
  draw_dotted_lines(edit frame)
  draw_cord(edit frame, Hanging { x, ink }, tie(cord.count))
  frame
}

pub fn draw_khipu(edit frame: Picture, story: Story) {
  draw_dotted_lines(edit frame)
  for knot in Knot.all {
    frame.paste(numeral(knot.worth, :sky), 4, zone_of(knot).0 - 8, unwashed)
  }

  for x in 0..frame.width {
    for y in 0..5 {
      frame.dot(x, cord_top - 3 + y, if (x + y) % 6 < 4 { :wool } else { :earth })
    }
  }

  if story.cord_out is some(cord_out) {
    draw_cord_out(edit frame, story, cord_out)
  } else {
    draw_bundle(edit frame, story)
  }
}

fn draw_bundle(edit frame: Picture, story: Story) {
  for place, cord in reverse story.bundle.cords {
    hanging = in_close_view(place, cord_inks[place], story.clock_ms)
    if story.reading is some(reading) and reading.cord == cord {
      draw_reading(edit frame, hanging, reading)
      draw_numeral(edit frame, reading.tally(), :wool, hanging.x, bundle_numeral_y)
    } else {
      draw_cord(edit frame, hanging, tie(cord.count))
      if story.counted.has(cord.good) {
        draw_numeral(edit frame, cord.count, hanging.ink, hanging.x, bundle_numeral_y)
      }
    }
  }
}

fn draw_cord_out(edit frame: Picture, story: Story, cord_out: CordOut) {
  hanging = in_close_view(middle, dye_of(cord_out.tied_by(story.life)), story.clock_ms)
  shown = story.reading_on_show()
  if shown is some(reading) {
    draw_reading(edit frame, hanging, reading)
  } else {
    draw_cord(edit frame, hanging, [])
  }

  draw_numeral(edit frame, shown?.tally() else 0, :wool, hanging.x, cord_out_numeral_y)
}

fn draw_numeral(edit frame: Picture, number: Int, ink: Ink, x: Int, y: Int) {
  frame.paste_centered(numeral(number, ink).enlarged(2), x, y)
}

// His hand is on the cord until he gets to its end.
fn draw_reading(edit frame: Picture, hanging: Hanging, reading: Reading) {
  draw_cord(edit frame, hanging, reading.knots, felt: reading.felt)
  if reading.is_done { return }
  y = thumb_height(reading)
  frame.paste(hand.outlined(), hanging.x_at(y) - 2, y - 5, unwashed)
}

// The first `felt` knots are white.
fn draw_cord(edit frame: Picture, hanging: Hanging, knots: [Knot], felt: Int = 0) {
  for y in cord_top..cord_end {
    x = hanging.x_at(y)
    for strand in -1..=1 {
      frame.dot(x + strand, y, if (y + strand) % 4 == 0 { :earth } else { hanging.ink })
    }
  }

  frame.box(hanging.x - 3, cord_top - 4, 7, 8, hanging.ink)
  ones = knots.count(knot => knot == :one)
  for index, y in heights_of(knots) {
    ink = if index < felt { Ink.wool } else { hanging.ink }
    frame.paste_centered(knot_sprite(knots[index], ones, ink), hanging.x_at(y), y)
  }
}

fn knot_sprite(knot: Knot, ones: Int, ink: Ink) -> Picture {
  shape = if knot != :one { single_knot } else if ones == 1 { figure_of_eight } else { one_turn }

  shape.recolored(:wool, ink).outlined()
}

// His thumb rests on each knot for half of its time, and then slides to the next.
fn thumb_height(reading: Reading) -> Int {
  stops: List<Int> = [cord_top + 8] + heights_of(reading.knots) + [cord_end - 4]
  (from, to) = (stops[reading.felt], stops[reading.felt + 1])
  from + (to - from) * max(2 * reading.idle_ms - slide_ms, 0) / slide_ms
}
