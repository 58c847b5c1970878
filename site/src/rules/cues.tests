import ./helpers { play, wamans_fish }
import ./life { Life }

test "each knot sounds once, and a trumpet announces each runner" {
  var story = Story(Life {}), heard = List<Cue>()
  for _ in 0..450 {
    earlier = story
    play(edit story, 100)
    if cue_between(earlier, story) is some(cue) { heard.push(cue) }
  }

  expect heard == [:trumpet, :knot(:ten), :knot(:ten), :knot(:ten), :knot(:ten), :vision, :trumpet]
}

test "a hung cord sounds as a bundle's does, and tying is silent" {
  var story = Story(Life { errand: 14, rafter: [wamans_fish] }), heard = List<Cue>()
  story.touch_hung(wamans_fish)
  for frame in 0..110 {
    if frame == 100 { story.take_out_own_cord() }
    earlier = story
    story.take_step(:tie(:one))
    play(edit story, 100)
    if cue_between(earlier, story) is some(cue) { heard.push(cue) }
  }

  expect heard == [:knot(:hundred), :knot(:one), :knot(:one), :vision]
    and story.life.own_count() == 10
}
