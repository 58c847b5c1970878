import ../rules/helpers { play_until }
import ../rules/bundle { Good }
import ../rules/sights { Sight, roadside }
import ./helpers as art_helpers { cropped }
import ./terrain { pass_height }

const elbow_room = 2

// Returns the things along the road that someone covers, or leaves no room around.
fn crowded_sights(story: Story) -> List<Sight> {
  var cast = Picture(west_post + east_post, pass_height)
  draw_cast(edit cast, story, 0)
  roadside(story.life.home()).filter(sight => {
    width = familiar_sprite(sight.thing).outlined().width + 2 * elbow_room
    cropped(cast, sight.x - elbow_room, 0, width, pass_height) != Picture(width, pass_height)
  })
}

test "at both huts, the traveler and the llama stop clear of the fire and the pot" {
  (errand, good) = each((4, Good.fish), (1, Good.monkey))
  var story = Story(Life { errand })
  play_until(edit story, :gift_given(:good(good)))
  expect crowded_sights(story) == []
}
