import ./helpers { play }
import ./life { Life }

test "each knot sounds once, and a trumpet announces each runner" {
  var story = Story(Life {}), heard = List<Cue>()
  for _ in 0..450 {
    earlier = story
    play(edit story, 100)
    if cue_between(earlier, story) is some(cue) { heard.push(cue) }
  }

  expect heard == [:trumpet, :knot(:ten), :knot(:ten), :knot(:ten), :knot(:ten), :vision, :trumpet]
}
