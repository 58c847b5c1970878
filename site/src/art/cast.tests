import ../rules/helpers { play, play_until }
import ../rules/bundle { Good }
import ../rules/sights { Sight, roadside }
import ../rules/story { Stage }
import ./helpers as art_helpers { cropped }
import ./terrain { pass_height }

const elbow_room = 2

// Returns the things along the road that someone covers, or leaves no room around.
fn crowded_sights(story: Story) -> List<Sight> {
  var cast = Picture(west_post + east_post, pass_height)
  draw_cast(edit cast, story, 0)
  roadside(story.life.home()).filter(sight => {
    width = familiar_sprite(sight.thing).outlined().width + 2 * elbow_room
    cropped(cast, sight.x - elbow_room, 0, width, pass_height) != Picture(width, pass_height)
  })
}

test "at both huts, the traveler and the llama stop clear of the fire and the pot" {
  (errand, good) = each((4, Good.fish), (1, Good.monkey))
  var story = Story(Life { errand })
  play_until(edit story, :gift_given(:good(good)))
  expect crowded_sights(story) == []
}

// Even an old man gets past a thing in under three seconds.
test "people and llamas may pass the things along the road, but nobody stops on one" {
  set_time_limit(120s)

  // These have a run each way, a traveler at each hut, and a farewell to each kind of runner.
  errand = each(1, 4, 13, 27, 41)
  var story = Story(Life { errand }), seconds = List<List<Sight>>()
  var stops = Set<(Stage, Sight)>()
  while story.bearer.errand == errand {
    crowded = crowded_sights(story)
    for sight in crowded {
      if seconds.size >= 3 and seconds[seconds.size - 3..].all(earlier => earlier.has(sight)) {
        stops.add((story.stage, sight))
      }
    }

    seconds.push(crowded)
    play(edit story, 1000)
  }

  expect stops == Set()
}
