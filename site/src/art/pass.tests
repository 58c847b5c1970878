import ../rules/bundle { for_errand }
import ../rules/flock { sky_height }
import ../rules/helpers { picturing, play, play_until }
import ../rules/life { Life }
import ./helpers as art_helpers { count_patches }

// Counts the clouds in a finished frame, knowing nothing of where they were put. A cloud is a patch
// that differs from the same sky just after he has looked up, before he has felt any knot.
fn clouds_in(frame: Picture, empty: Picture) -> Int {
  count_patches(pass_width, sky_height, (x, y) => frame.at(x, y) != empty.at(x, y))
}

test "each knot adds its worth in clouds, and the finished sky has the cord's count" {
  scenery = Scenery()
  var story = Story(Life {})
  play_until(edit story, :carrying)
  story.touch(:crab)
  story.daydream(look_up_ms)
  empty = draw_pass(scenery, story)
  expect count_patches(pass_width, sky_height, (x, y) => empty.at(x, y) == :wool) == 0
  for expected in [100, 110, 120, 121, 122, 123, 124, 125, 126] {
    story.touch(:crab)
    expect clouds_in(draw_pass(scenery, story), empty) == expected
  }

  for _ in 0..3 { story.daydream(2000) }
  expect clouds_in(draw_pass(scenery, story), empty) == 126
}

test "every cord of three lifetimes gets as many separate clouds as it counts" {
  set_time_limit(120s)
  for errand in 0..42 {
    for cord in for_errand(errand).cords {
      var story = picturing(Life { errand }, cord.good)
      play(edit story, errand * 300)
      var frame = Picture(pass_width, pass_height)
      daydream.draw_count(edit frame, story)
      expect count_patches(pass_width, sky_height, (x, y) => frame.at(x, y) is not none)
        == cord.count
    }
  }
}

test "every pixel of the pass is painted, wherever he is" {
  scenery = Scenery()
  var story = Story(Life { errand: 1 })
  for _ in 0..12 {
    frame = draw_pass(scenery, story)
    expect count_patches(pass_width, pass_height, (x, y) => frame.at(x, y) is none) == 0
    play(edit story, 5000)
  }
}

// Says whether two stories' pictures differ among the counted clouds, and along the horizon.
fn differences(scenery: Scenery, first: Story, second: Story) -> (Bool, Bool) {
  (one, other) = (draw_pass(scenery, first), draw_pass(scenery, second))
  rows = List.filled_by(180, y => any x in 0..pass_width { one.at(x, y) != other.at(x, y) })
  (rows[..sky_height].has(true), rows[sky_height..].has(true))
}

test "a keepsake redraws its own part of the sky, and a new runner redraws it all" {
  scenery = Scenery()
  guessed = picturing(Life {}, :fish)
  lives = [
    Life { keepsakes: [:good(:fish)] },
    Life { keepsakes: [:place(:sea)] },
    Life { keepsakes: [:good(:crab)] },
    Life { errand: 16 },
  ]
  changes = lives.map(life => differences(scenery, guessed, picturing(life, :fish)))
  expect changes == [(true, false), (false, true), (false, false), (true, true)]
}
