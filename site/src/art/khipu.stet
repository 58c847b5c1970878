// The bundle as he holds it: three cords that hang from a fourth, and his thumb on one of them.
// A cord that's in no bundle hangs there alone.
import ../rules/bundle { Cord }
import ../rules/knots { Knot, tie }
import ../rules/life { home_of }
import ../rules/reading { Reading, slide_ms }
import ../rules/story { Story }
import ./cast { tunic_of }
import ./digits { numeral }
import ./ink { Ink, unwashed }
import ./picture { Picture }

const cord_top = 22
const cord_end = 222

// The buttons in style.css lie over these.
const cord_xs = [34, 69, 104]
const cord_inks = [Ink.maize, Ink.berry, Ink.sky]
const middle = 1

// Gives where the first knot of a kind is tied, and how far apart the rest are.
table zone_of(knot: Knot) -> (Int, Int) {
  :hundred => (46, 10)
  :ten     => (70, 10)
  :one     => (171, 5)
}

// The wool in these takes the cord's color.
const single_knot = Picture.parse("""
  ..wwwww..
  .wwwwkww.
  wwwwkwwww
  wwwkwwwww
  wwkwwwwww
  .wwwwwww.
  ..wwwww..
  """)

const one_turn = Picture.parse("""
  ..wwwwww.
  wwwwwwwww
  wwwwwwwww
  .wwwwww..
  """)

// A long knot can't have just one turn, so a lone one is tied as a figure of eight.
const figure_of_eight = Picture.parse("""
  ..wwwww..
  .wwkkkww.
  .wwkkkww.
  ..wwkww..
  ...www...
  ..wwkww..
  .wwkkkww.
  .wwkkkww.
  ..wwwww..
  """)

const hand = Picture.parse("""
  ....eeeeeeee........
  ..eeeeeeeeeeee......
  .eeeeeeeeeeeeeee....
  .eeee....eeeeeeee...
  .........eeeeeeeee..
  .yyeeeeeeeeeeeeeeee.
  eyyeeeeeeeeeeeeeeee.
  .eeeeeeeeeeeeeeeeeee
  .....eeeeeeeeeeeeeee
  ......eeeeeeeeeeeeee
  ........eeeeeeeeeeee
  ..........eeeeeeeeee
  ..........rrrrrrrrrr
  ..........ywywywywyw
  ..........rrrrrrrrrr
  """)

// Returns how far down the cord each knot is tied.
fn heights_of(knots: [Knot]) -> List<Int> {
  List.filled_by(knots.size, index => {
    (first, spacing) = zone_of(knots[index])
    first + spacing * knots[..index].count(earlier => earlier == knots[index])
  })
}

// A runner's own cord is dyed like his tunic.
pub fn dye_of(generation: Size) -> Ink { tunic_of(home_of(generation)) }

fn ink_of(story: Story, index: Int) -> Ink {
  match story.cord_out {
    none => cord_inks[index]
    some(:tying(_)) => dye_of(story.life.generation())
    some(:feeling(feeling)) => dye_of(feeling.hung.generation)
  }
}

// A cord swings as he runs, and more toward its end.
fn sway(story: Story, index: Int, y: Int) -> Int {
  phase = F64(story.clock_ms) / 330.0 - F64(y) / 70.0 + F64(index)
  (phase.sin() * F64(y - cord_top) / 90.0).round().to_int_clamped(-2, 2)
}

fn draw_dotted_lines(edit frame: Picture) {
  for knot in Knot.all {
    for x in 4..frame.width - 3 by 3 { frame.dot(x, zone_of(knot).0 - 12, :slate) }
  }
}

// A cord on its own stretch of the rafter, with no numeral to give it away.
pub fn draw_hung_cord(cord: Cord, ink: Ink) -> Picture {
  var frame = Picture(63, cord_end + 4)
  x = frame.width / 2
  frame.box(0, cord_top - 11, frame.width, 12, :earth)
  for (left, down) in [(3, 3), (14, 8), (40, 5), (49, 9)] {
    frame.box(left, cord_top - 11 + down, 11, 1, :night)
  }

  frame.box(x - 3, cord_top - 12, 7, 8, ink)
  draw_dotted_lines(edit frame)
  draw_bare_cord(edit frame, x, ink, _ => 0)
  knots = tie(cord.count)
  for number, y in heights_of(knots) {
    frame.paste_centered(knot_sprite(knots[number], cord, ink), x, y)
  }

  frame
}

pub fn draw_khipu(edit frame: Picture, story: Story) {
  draw_dotted_lines(edit frame)
  for knot in Knot.all {
    frame.paste(numeral(knot.worth, :sky), 4, zone_of(knot).0 - 8, unwashed)
  }

  for x in 0..frame.width {
    for y in 0..5 {
      frame.dot(x, cord_top - 3 + y, if (x + y) % 6 < 4 { :wool } else { :earth })
    }
  }

  if story.cord_out is none {
    for index, cord in reverse story.bundle.cords { draw_cord(edit frame, story, index, cord) }
  } else if story.reading_on_show() is some(reading) {
    draw_cord(edit frame, story, middle, reading.cord)
  } else {
    draw_bare_cord(edit frame, cord_xs[middle], ink_of(story, middle), y => sway(story, middle, y))
    draw_numeral(edit frame, story, cord_xs[middle], 0, :wool)
  }
}

fn draw_bare_cord(edit frame: Picture, x: Int, ink: Ink, sway_at: fn(Int) -> Int) {
  for y in cord_top..cord_end {
    for strand in -1..=1 {
      frame.dot(x + sway_at(y) + strand, y, if (y + strand) % 4 == 0 { :earth } else { ink })
    }
  }

  frame.box(x - 3, cord_top - 4, 7, 8, ink)
}

// Under a cord that's out it goes a little higher, to leave room for the choice of what that
// counts.
fn draw_numeral(edit frame: Picture, story: Story, x: Int, number: Int, ink: Ink) {
  drop = if story.cord_out is none { 13 } else { 8 }
  frame.paste_centered(numeral(number, ink).enlarged(2), x, cord_end + drop)
}

fn draw_cord(edit frame: Picture, story: Story, index: Int, cord: Cord) {
  (x, ink) = (cord_xs[index], ink_of(story, index))
  draw_bare_cord(edit frame, x, ink, y => sway(story, index, y))
  shown = story.reading_on_show()
  reading = if shown?.cord == cord { shown } else { none }
  knots = tie(cord.count)
  for number, y in heights_of(knots) {
    knot =
      knot_sprite(knots[number], cord, if number < (reading?.felt else 0) { :wool } else { ink })
    frame.paste_centered(knot, x + sway(story, index, y), y)
  }

  if reading is some(current) {
    y = thumb_height(current)
    if not current.is_done {
      frame.paste(hand.outlined(), x + sway(story, index, y) - 2, y - 5, unwashed)
    }

    draw_numeral(edit frame, story, x, current.tally(), :wool)
  } else if story.counted.has(cord.good) {
    draw_numeral(edit frame, story, x, cord.count, ink)
  }
}

fn knot_sprite(knot: Knot, cord: Cord, ink: Ink) -> Picture {
  shape = if knot != :one {
    single_knot
  } else if cord.count % 10 == 1 {
    figure_of_eight
  } else {
    one_turn
  }

  shape.recolored(:wool, ink).outlined()
}

// His thumb rests on each knot for half of its time, and then slides to the next.
fn thumb_height(reading: Reading) -> Int {
  stops: List<Int> = [cord_top + 8] + heights_of(reading.knots) + [cord_end - 4]
  (from, to) = (stops[reading.felt], stops[reading.felt + 1])
  from + (to - from) * max(2 * reading.idle_ms - slide_ms, 0) / slide_ms
}
