import ../rules/helpers as rules_helpers { picturing }
import ../rules/life { Life }
import ./helpers { read_cord }

test "every count can be read back from the drawing of its cord" {
  is_hung = each(false, true)
  for count in 1..=140 {
    var frame = Picture(50, 270)
    draw_cord(edit frame, in_close_view(0, :maize, Story(Life {}).clock_ms), tie(count))
    if is_hung { frame = draw_hung_cord(Cord { good: :fish, count }, :maize) }
    expect read_cord(frame, :maize) == count
  }
}

test "his thumb stops on the knot that he has just counted" {
  var reading = Reading(Cord { good: :fish, count: 122 })
  for height in [46, 70, 80, 171, 176] {
    reading.feel_next()
    expect thumb_height(reading) == height
  }
}

test "under the cords are the finished count and the running one, and nothing for an unfelt cord" {
  var story = picturing(Life {}, :fish)
  for _ in 0..3 { story.touch(:crab) }

  var frame = Picture(128, 270), expected = Picture(128, 270)
  draw_khipu(edit frame, story)
  expected.paste_centered(numeral(40, :maize).enlarged(2), 34, 235)
  expected.paste_centered(numeral(110, :wool).enlarged(2), 104, 235)
  expect every y in cord_end..270 {
    every x in 0..128 { frame.at(x, y) == expected.at(x, y) }
  }
}
