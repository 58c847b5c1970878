import ./helpers { having_felt, picturing, play, play_until, wamans_fish }
import ./life { Life }

test "the clouds are plain until the count is finished" {
  var story = Story(Life {})
  play_until(edit story, :carrying)
  story.touch(:fish)
  play(edit story, 2900)
  expect change_in(story, :good(:fish)).to is none and rise_of_place(story) == 0.0
  play(edit story, 1300)
  expect change_in(story, :good(:fish)) == Change { to: imagine(Life {}, :good(:fish)) }
  expect rise_of_place(story) == 1.0
}

test "a fish stays a llama until the gift is in his hands" {
  var story = picturing(Life { errand: 4 }, :fish)
  play_until(edit story, :traveler_coming(:good(:fish)))
  expect change_in(story, :good(:fish)).to?.pieces[0].shape == :familiar(:llama)
  play_until(edit story, :gift_given(:good(:fish)))
  play(edit story, 600)
  change = change_in(story, :good(:fish))
  expect change.from?.pieces[0].shape == :familiar(:llama) and change.share == 0.5
  expect change.to?.pieces[0].shape == :real(:good(:fish))
}

const kusi = Life { errand: 14, rafter: [wamans_fish] }

test "Waman's llamas start to change at five seconds, and Kusi's sea is his own throughout" {
  fish = Subject.good(:fish)
  (llama, cavy, belt) = (imagine(Life {}, fish), imagine(kusi, fish), imagine(kusi, :place(:sea)))
  moments: List<(Int, Change)> = [
    (0, Change { to: llama, share: 0.0 }),
    (1200, Change { to: llama }),
    (4900, Change { to: llama }),
    (5000, Change { from: llama, to: cavy, share: 0.0 }),
    (5600, Change { from: llama, to: cavy, share: 0.5 }),
    (6200, Change { from: llama, to: cavy }),
    (68_000, Change { from: llama, to: cavy }),
  ]

  for (ms, change) in moments {
    var story = having_felt(kusi, wamans_fish)
    life = story.life
    expect life == Life { ..kusi, felt: [:fish] }
    play(edit story, ms)
    expect change_in(story, fish) == change and story.life == life
    expect change_in(story, :place(:sea)) == Change { to: belt, share: min(F64(ms) / 1200.0, 1.0) }
  }
}

test "a dried fish that comes from another tab ends the try at once" {
  var earlier = having_felt(kusi, wamans_fish)
  play(edit earlier, 3000)
  var story = Story(Life { ..earlier.life, errand: 15, keepsakes: [:good(:fish)] })
  story.keep_cord_out(earlier)
  expect change_in(story, :good(:fish)) == Change { to: imagine(story.life, :good(:fish)) }
}
