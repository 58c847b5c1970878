import ../helpers { play_until }

test "left alone, he counts the first cord himself" {
  var story = Story(Life {})
  play_until(edit story, :handing_over)
  expect story.counted == [:fish]
}

test "a second touch hurries the count, and touching another cord starts afresh" {
  var story = Story(Life {})
  play_until(edit story, :carrying)
  story.touch(:crab)
  story.touch(:crab)
  expect story.reading?.tally() == 100 and story.gaze_ms == look_up_ms
  story.touch(:raft)
  expect story.reading?.tally() == 0 and story.counted == []
  story.touch(:macaw)
  expect story.reading?.cord.good == :raft
}

test "a cord can be counted again as soon as its clouds have taken shape" {
  var story = Story(Life {})
  play_until(edit story, :carrying)
  for _ in 0..6 { story.touch(:fish) }
  story.daydream(1199)
  story.touch(:fish)
  expect story.reading?.tally() == 40 and story.cord_at_hand() == :fish
  story.daydream(1)
  expect story.cord_at_hand() == :raft
  story.touch(:fish)
  expect story.reading?.tally() == 0
}

test "he remembers a thing only once he has felt its cord to the end" {
  var story = Story(Life {})
  play_until(edit story, :carrying)
  for _ in 0..3 { story.touch(:crab) }
  for _ in 0..5 { story.touch(:fish) }
  expect story.reading?.tally() == 40 and story.life.remembered() == []
  story.touch(:fish)
  expect story.life.remembered() == [:fish]
  play_until(edit story, :announced)
  expect story.life.remembered() == [:fish]
}

test "the boy remembers his keepsake if it's a thing, and not the count that's still in the sky" {
  (newest, remembered) = each((Subject.good(:macaw), 1), (Subject.place(:sea), 0))
  var story = Story(Life { errand: 13, keepsakes: [:good(:fish), newest] })
  play_until(edit story, :heir_coming)
  expect story.life.remembered() == [Good.fish, Good.monkey, Good.macaw][..2 + remembered]
  play_until(edit story, :announced)
  expect story.life.remembered() == [Good.macaw][..remembered]
}
