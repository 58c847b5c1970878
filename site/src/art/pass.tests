import ../rules/bundle { Subject, for_errand }
import ../rules/flock { sky_height }
import ../rules/helpers { picturing, play, play_until }
import ../rules/life { Life }
import ../rules/sights { Thing, has_seen }
import ../rules/story { Stage }
import ./familiar_sprites { familiar_sprite }
import ./helpers as art_helpers { count_patches, cropped, shows }
import ./real_sprites { real_sprite }

// Counts the clouds in a finished frame, knowing nothing of where they were put. A cloud is a patch
// that differs from the same sky just after he has looked up, before he has felt any knot.
fn clouds_in(frame: Picture, empty: Picture) -> Int {
  count_patches(pass_width, sky_height, (x, y) => frame.at(x, y) != empty.at(x, y))
}

test "each knot adds its worth in clouds, and the finished sky has the cord's count" {
  scenery = Scenery()
  var story = Story(Life {})
  play_until(edit story, :carrying)
  story.touch(:crab)
  story.daydream(look_up_ms)
  empty = draw_pass(scenery, story)
  expect count_patches(pass_width, sky_height, (x, y) => empty.at(x, y) == :wool) == 0
  for expected in [100, 110, 120, 121, 122, 123, 124, 125, 126] {
    story.touch(:crab)
    expect clouds_in(draw_pass(scenery, story), empty) == expected
  }

  for _ in 0..3 { story.daydream(2000) }
  expect clouds_in(draw_pass(scenery, story), empty) == 126
}

test "every cord of three lifetimes gets as many separate clouds as it counts" {
  set_time_limit(120s)
  for errand in 0..42 {
    for cord in for_errand(errand).cords {
      var story = picturing(Life { errand }, cord.good)
      play(edit story, errand * 300)
      var frame = Picture(pass_width, pass_height)
      daydream.draw_count(edit frame, story)
      expect count_patches(pass_width, sky_height, (x, y) => frame.at(x, y) is not none)
        == cord.count
    }
  }
}

test "every pixel of the pass is painted, wherever he is" {
  scenery = Scenery()
  var story = Story(Life { errand: 1 })
  for _ in 0..12 {
    frame = draw_pass(scenery, story)
    expect count_patches(pass_width, pass_height, (x, y) => frame.at(x, y) is none) == 0
    play(edit story, 5000)
  }
}

// Says whether two stories' pictures differ among the counted clouds, and along the horizon.
fn differences(scenery: Scenery, first: Story, second: Story) -> (Bool, Bool) {
  (one, other) = (draw_pass(scenery, first), draw_pass(scenery, second))
  rows = List.filled_by(180, y => any x in 0..pass_width { one.at(x, y) != other.at(x, y) })
  (rows[..sky_height].has(true), rows[sky_height..].has(true))
}

test "a keepsake redraws its own part of the sky, and a new runner redraws it all" {
  scenery = Scenery()
  guessed = picturing(Life {}, :fish)
  lives = [
    Life { keepsakes: [:good(:fish)] },
    Life { keepsakes: [:place(:sea)] },
    Life { keepsakes: [:good(:crab)] },
    Life { errand: 16 },
  ]
  changes = lives.map(life => differences(scenery, guessed, picturing(life, :fish)))
  expect changes == [(true, false), (false, true), (false, false), (true, true)]
}

fn shows_thing(frame: Picture, thing: Thing) -> Bool {
  sprite = familiar_sprite(thing)
  [sprite.outlined(), sprite.outlined().mirrored(), sprite.enlarged(2)].any(
    form => shows(frame, form)
  )
}

test "everything that a runner is said to have seen comes into view as he runs" {
  set_time_limit(120s)
  (scenery, life) = (Scenery(), Life { errand: each(0, 14, 28) })
  var story = Story(life), missing = Thing.all.filter(thing => has_seen(life, :familiar(thing)))
  while not missing.is_empty() and story.stage != :heir_coming {
    frame = draw_pass(scenery, story)
    missing.retain(thing => not shows_thing(frame, thing))
    play(edit story, 4000)
  }

  expect missing == []
}

test "the road has the guinea pig or the duck from the moment that its runner takes over" {
  scenery = Scenery()
  (errand, expected) = each((13, (true, false)), (27, (false, true)), (41, (false, false)))
  var story = Story(Life { errand })
  play_until(edit story, :farewell)
  frame = draw_pass(scenery, story)
  expect (shows_thing(frame, :cavy), shows_thing(frame, :duck)) == expected
}

test "he holds up the gift that corrects his sky, and then it joins the others on his wall" {
  (scenery, gift) = (Scenery(), Subject.good(:jaguar))
  keepsakes: List<Subject> = [:good(:lord), :good(:litter), :good(:chili), :place(:desert)]
  var story = picturing(Life { errand: 25, keepsakes }, :jaguar)
  for stage in [Stage.traveler_coming(gift), :gift_given(gift), :resting] {
    play_until(edit story, stage)
    frame = draw_pass(scenery, story)
    expect keepsakes.all(subject => shows(frame, real_sprite(subject)))
    expect shows(frame, real_sprite(gift)) == (stage == :resting)

    // He's facing west, and so is what he holds.
    expect shows(frame, real_sprite(gift).mirrored()) == (stage == :gift_given(gift))
  }
}

// Says whether there's a hut's roof to the west of the runner, and to the east of him.
fn huts_beside(frame: Picture) -> (Bool, Bool) {
  (hem, ridge) =
    (Picture.parse("rrrrrrrr"), Picture.parse("kkkkkkkkkkkkkkk\nyyyyyyyyyyyyyyy\nyyyyyyyyyyyyyyy"))
  expect shows(cropped(frame, 235, 200, 10, 50), hem)
  (shows(cropped(frame, 0, 170, 235, 50), ridge), shows(cropped(frame, 245, 170, 235, 50), ridge))
}

test "he's drawn on the near side of each hut, with open road between them" {
  scenery = Scenery()
  var story = Story(Life {}), views = List<(Bool, Bool)>()
  while story.life.errand < 2 {
    huts = huts_beside(draw_pass(scenery, story))
    if views.last() != huts { views.push(huts) }
    play(edit story, 2000)
  }

  west = (true, false)
  neither = (false, false)
  east = (false, true)
  expect views == [west, neither, east, neither, west]
}
