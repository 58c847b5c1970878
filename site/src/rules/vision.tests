import ./helpers { picturing, play, play_until }
import ./life { Life }

test "the clouds are plain until the count is finished" {
  var story = Story(Life {})
  play_until(edit story, :carrying)
  story.touch(:fish)
  play(edit story, 2900)
  expect change_in(story, :good(:fish)).to is none and rise_of_place(story) == 0.0
  play(edit story, 1300)
  expect change_in(story, :good(:fish)) == Change { to: imagine(Life {}, :good(:fish)) }
  expect rise_of_place(story) == 1.0
}

test "a fish stays a llama until the gift is in his hands" {
  var story = picturing(Life { errand: 4 }, :fish)
  play_until(edit story, :traveler_coming(:good(:fish)))
  expect change_in(story, :good(:fish)).to?.pieces[0].shape == :familiar(:llama)
  play_until(edit story, :gift_given(:good(:fish)))
  play(edit story, 600)
  change = change_in(story, :good(:fish))
  expect change.from?.pieces[0].shape == :familiar(:llama) and change.share == 0.5
  expect change.to?.pieces[0].shape == :real(:good(:fish))
}
