// Who is on the road at each stage of the story, and what they're doing.
import ../rules/life { Home, Life }
import ../rules/story { Story, east_post, west_post }
import ./familiar_sprites { familiar_sprite }
import ./ink { Ink, unwashed }
import ./person { Holding, Person }
import ./picture { Picture }
import ./real_sprites { real_sprite }
import ./terrain { road_top }

// These are distances along the road from the runner.
const arms_reach = 22
const beyond_the_fire = 76
const out_of_sight = 282

const neighbor = Person { tunic: :wool }
const traveler = Person { tunic: :maize, stride: 5, has_plume: false }

// `ahead` is measured from the runner, in the direction that the bundle is going.
data Actor { picture: Picture, ahead: Int = 0, faces_back: Bool = false, lift: Int = 0 }

pub table tunic_of(home: Home) -> Ink {
  :herder => :berry
  :weaver => :moss
  :fowler => :sky
}

fn person_for(life: Life) -> Person {
  age = life.age()
  hair: Ink = if age < 40 { :night } else if age < 49 { :sky } else { :wool }
  Person { tunic: tunic_of(life.home()), hair, stride: 12 - age / 8, stoop: max(age - 31, 0) / 10 }
}

fn cast_of(story: Story) -> List<Actor> {
  runner = person_for(story.life_on_show())
  standing = runner.posed(none, :nothing)
  step = story.stage_ms / 80
  gone = story.share_of(out_of_sight - arms_reach)
  match story.stage {
    :announced => [
      Actor { picture: neighbor.posed(step, :trumpet), ahead: gone - out_of_sight },
      Actor { picture: trumpet_call(step), ahead: gone - out_of_sight + 26, lift: 8 },
      Actor { picture: standing, faces_back: true },
    ]
    :carrying => relay(story)
    :handing_over => [
      Actor { picture: standing },
      Actor { picture: neighbor.posed(step, :bundle), ahead: arms_reach + gone },
    ]
    :traveler_coming(_) =>
      caravan(out_of_sight - gone, step / 2, true) + [Actor { picture: standing }]
    :gift_given(gift) => leaving_caravan(story) + [
      Actor { picture: runner.posed(none, :arms_up) },
      Actor { picture: real_sprite(gift).outlined(), ahead: 10, lift: 26 },
    ]
    :heir_coming => {
      heir = Person { ..person_for(Life { errand: story.life.errand + 1 }), has_plume: false }
      arriving = Actor {
        picture: heir.posed(step, :nothing),
        ahead: out_of_sight - gone,
        faces_back: true,
      }

      [Actor { picture: standing }, arriving]
    }
    :farewell => farewell(story)
    :resting => [Actor { picture: standing }]
  }
}

fn relay(story: Story) -> List<Actor> {
  covered = story.share_of(east_post - west_post)
  step = if story.ms_left() > 0 { some(covered / 4) } else { none }
  waiting = neighbor.posed(none, :nothing)
  [
    Actor { picture: waiting, ahead: -covered - arms_reach },
    Actor {
      picture: waiting,
      ahead: east_post - west_post - covered + arms_reach,
      faces_back: true,
    },
    Actor { picture: person_for(story.life).posed(step, :bundle) },
  ]
}

// The llama follows the traveler as far as the hut, and waits there.
fn caravan(ahead: Int, step: Int?, faces_back: Bool) -> List<Actor> {
  llama = familiar_sprite(:llama).enlarged(2).outlined()
  llama_ahead = max(ahead + 26, beyond_the_fire)
  lift = if llama_ahead > beyond_the_fire { (step else 0) / 2 % 2 } else { 0 }
  [
    Actor { picture: llama, ahead: llama_ahead, faces_back, lift },
    Actor { picture: traveler.posed(step, :staff), ahead, faces_back },
  ]
}

// The traveler stays for half of the stage to watch the sky, and then walks on.
fn leaving_caravan(story: Story) -> List<Actor> {
  gone = story.share_of(2 * out_of_sight) - out_of_sight
  if gone <= 0 {
    caravan(arms_reach, none, true)
  } else {
    caravan(arms_reach + gone, gone / 5, false)
  }
}

// The old man gives up his plume and walks off down the road, and the young one takes his place.
fn farewell(story: Story) -> List<Actor> {
  gone = story.share_of(out_of_sight - arms_reach)
  elder = Person { ..person_for(story.bearer), has_plume: false }
  heir =
    person_for(story.life).posed(if gone < arms_reach { some(gone / 2) } else { none }, :nothing)
  [
    Actor { picture: heir, ahead: max(arms_reach - gone, 0), faces_back: gone < arms_reach },
    Actor { picture: elder.posed(gone / 3, :staff), ahead: gone },
  ]
}

fn trumpet_call(step: Int) -> Picture {
  var rings = Picture(26, 26)
  for ring in 0..3 {
    radius = 2 + (step + 6 * ring) % 18
    for y in -radius / 2..=radius / 2 { rings.dot(radius - y * y / radius, 13 + y, :wool) }
  }

  rings
}

pub fn draw_cast(edit frame: Picture, story: Story, camera: Int) {
  is_eastward = story.bundle.place.is_west
  for actor in cast_of(story) {
    x = story.runner_x() + if is_eastward { actor.ahead } else { -actor.ahead }
    picture = if is_eastward == actor.faces_back { actor.picture.mirrored() } else { actor.picture }
    top = road_top(x) + 2 - picture.height - actor.lift
    frame.paste(picture, x - camera - picture.width / 2, top, unwashed)
  }
}

test "he grays, stoops and shortens his stride" {
  expect person_for(Life {}) == Person { tunic: :berry }
  expect person_for(Life { errand: 13 })
    == Person { tunic: :berry, hair: :wool, stride: 6, stoop: 2 }
  expect person_for(Life { errand: 14 }) == Person { tunic: :moss }
}
