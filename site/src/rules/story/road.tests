import ../helpers { play, play_until }

test "he carries one bundle east, and the next one back" {
  var story = Story(Life {})
  expect story.runner_x() == west_post
  play_until(edit story, :handing_over)
  expect story.runner_x() == east_post
  play_until(edit story, :carrying)
  expect story.runner_x() == east_post and story.reading is none and story.counted == []
  play_until(edit story, :handing_over)
  expect story.runner_x() == west_post
}

// Times his next run by watching where he is, from one hut to the other.
fn time_crossing(edit story: Story) -> Int {
  play_until(edit story, :announced)
  start = story.runner_x()
  play_until(edit story, :carrying)
  var ms = 0
  while (story.runner_x() - start).abs() < east_post - west_post {
    play(edit story, 100)
    ms += 100
  }

  ms
}

test "each run takes longer than his last, until the next runner starts afresh" {
  var story = Story(Life {}), times = List<Int>()
  for _ in 0..15 { times.push(time_crossing(edit story)) }
  expect every errand in 1..14 { times[errand] >= times[errand - 1] + 1000 }
  expect (times[0], times[13], times[14]) == (28_600, 56_300, 28_600)
}
