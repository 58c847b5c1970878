import ../helpers { picturing, play, play_until }

test "he finishes a count before he hands the bundle over" {
  var story = Story(Life {})
  play_until(edit story, :carrying)
  play(edit story, story.life.crossing_ms() - 200)
  story.touch(:crab)
  play(edit story, 3000)
  expect story.stage == :carrying and story.runner_x() == east_post
  play_until(edit story, :handing_over)
  expect story.reading?.tally() == 126
}

test "a traveler brings what he was picturing" {
  var story = picturing(Life { errand: 1 }, :macaw)
  play_until(edit story, :traveler_coming(:good(:macaw)))
  expect story.life == Life { errand: 1, felt: [:macaw] }
  play_until(edit story, :gift_given(:good(:macaw)))
  expect story.life == Life { errand: 2, keepsakes: [:good(:macaw)], felt: [:macaw] }
  play_until(edit story, :announced)
  expect story.life.errand == 2
}

test "if he has that already, the traveler corrects the place" {
  var story = picturing(Life { errand: 1, keepsakes: [:good(:macaw)] }, :macaw)
  play_until(edit story, :resting)
  expect story.life.keepsakes == [:good(:macaw), :place(:forest)]
}

test "the traveler at 40 brings the place, or else the good, or else doesn't come" {
  (crab, sea) = (Subject.good(:crab), Subject.place(:sea))
  cases: List<(List<Subject>, List<Subject>)> = [
    ([], [sea]),
    ([sea], [sea, crab]),
    ([crab, sea], [crab, sea]),
  ]
  for (keepsakes, expected) in cases {
    var story = picturing(Life { errand: 8, keepsakes }, :crab)
    play_until(edit story, :resting)
    expect story.life == Life { errand: 9, keepsakes: expected, felt: [:crab] }
  }
}

test "a whole life brings four gifts, and then a younger runner" {
  var story = Story(Life {})
  while story.stage != :heir_coming { play(edit story, 100) }
  expect story.life.age() == 55 and story.runner_x() == west_post
  expect story.life.keepsakes == [:good(:monkey), :good(:fish), :place(:sea), :good(:lord)]
  play_until(edit story, :farewell)
  expect story.life == Life { errand: 14, keepsakes: [:good(:lord)] }
}

test "whichever cords are touched, each of six runners gets four new keepsakes" (
  choices: List<u8>,
) {
  var story = Story(Life {})
  for errand in 0..6 * 14 {
    play_until(edit story, :carrying)
    story.touch(story.bundle.cords[(choices.get(errand % max(choices.size, 1)) else 0) % 3].good)
    play_until(edit story, :handing_over)
    if errand % 14 == 13 {
      expect Set.of(story.life.keepsakes).size == if errand == 13 { 4 } else { 5 }
    }
  }
}

// Plays a runner's whole life, in which he ties a cord. Returns who left what on the rafter.
fn serve(edit story: Story, count: Int) -> List<(Int, Int)> {
  play_until(edit story, :handing_over)
  story.take_out_own_cord()
  for _ in 0..=count { story.take_step(:tie(:one)) }
  story.take_step(:untie(:one))
  story.put_away()
  while story.stage != :farewell { play(edit story, 1000) }
  story.life.rafter.map(hung => (Int(hung.generation), Int(hung.cord.count)))
}

test "a bare cord isn't hung, and an eighth cord displaces the oldest" {
  var story = Story(Life {})
  expect serve(edit story, 1) == [(0, 1)]
  expect serve(edit story, 0) == [(0, 1)]
  for count in 2..=7 { expect serve(edit story, count).size == count }
  full = [(2, 2), (3, 3), (4, 4), (5, 5), (6, 6), (7, 7), (8, 8)]
  expect serve(edit story, 8) == full
  expect serve(edit story, 0) == full
}
