import ../rules/bundle { Subject, for_errand }
import ../rules/calendar { season_at }
import ../rules/flock { sky_height }
import ../rules/helpers { picturing, play, play_until }
import ../rules/life { Life }
import ../rules/sights { Thing, has_seen }
import ../rules/story { Stage }
import ./helpers as art_helpers {
  count_layer, count_patches, cropped, patches_on, shows, shows_thing,
}
import ./ink { Ink }
import ./real_sprites { real_sprite }

// Counts the clouds in a finished frame, knowing nothing of where they were put. A cloud is a patch
// that differs from the same sky just after he has looked up, before he has felt any knot.
fn clouds_in(frame: Picture, empty: Picture) -> Int {
  count_patches(pass_width, sky_height, (x, y) => frame.at(x, y) != empty.at(x, y))
}

test "each knot adds its worth in clouds, and the finished sky has the cord's count" {
  scenery = Scenery()
  var story = Story(Life {})
  play_until(edit story, :carrying)
  story.touch(:crab)
  story.daydream(look_up_ms)
  empty = draw_pass(scenery, story)
  expect count_patches(pass_width, sky_height, (x, y) => empty.at(x, y) == :wool) == 0
  for expected in [100, 110, 120, 121, 122, 123, 124, 125, 126] {
    story.touch(:crab)
    expect clouds_in(draw_pass(scenery, story), empty) == expected
  }

  for _ in 0..3 { story.daydream(2000) }
  expect clouds_in(draw_pass(scenery, story), empty) == 126
}

test "every cord of three lifetimes gets as many separate clouds as it counts" {
  set_time_limit(120s)
  for errand in 0..42 {
    for cord in for_errand(errand).cords {
      var story = picturing(Life { errand }, cord.good)
      play(edit story, errand * 300)
      expect patches_on(count_layer(story)) == cord.count
    }
  }
}

test "every pixel of the pass is painted, wherever he is" {
  scenery = Scenery()
  var story = Story(Life { errand: 1 })
  for _ in 0..12 {
    frame = draw_pass(scenery, story)
    expect count_patches(pass_width, pass_height, (x, y) => frame.at(x, y) is none) == 0
    play(edit story, 5000)
  }
}

// Says whether two stories' pictures differ among the counted clouds, and along the horizon.
fn differences(scenery: Scenery, first: Story, second: Story) -> (Bool, Bool) {
  (one, other) = (draw_pass(scenery, first), draw_pass(scenery, second))
  rows = List.filled_by(180, y => any x in 0..pass_width { one.at(x, y) != other.at(x, y) })
  (rows[..sky_height].has(true), rows[sky_height..].has(true))
}

test "a keepsake redraws its own part of the sky, and a new runner redraws it all" {
  scenery = Scenery()
  guessed = picturing(Life {}, :fish)
  lives = [
    Life { keepsakes: [:good(:fish)] },
    Life { keepsakes: [:place(:sea)] },
    Life { keepsakes: [:good(:crab)] },
    Life { errand: 16 },
  ]
  changes = lives.map(life => differences(scenery, guessed, picturing(life, :fish)))
  expect changes == [(true, false), (false, true), (false, false), (true, true)]
}

test "everything that a runner is said to have seen comes into view as he runs" {
  set_time_limit(120s)
  (scenery, life) = (Scenery(), Life { errand: each(0, 14, 28) })
  var story = Story(life), missing = Thing.all.filter(thing => has_seen(life, :familiar(thing)))
  while not missing.is_empty() and story.stage != :heir_coming {
    frame = draw_pass(scenery, story)
    missing.retain(thing => not shows_thing(frame, thing))
    play(edit story, 4000)
  }

  expect missing == []
}

test "the road has the guinea pig or the duck from the moment that its runner takes over" {
  scenery = Scenery()
  (errand, expected) = each((13, (true, false)), (27, (false, true)), (41, (false, false)))
  var story = Story(Life { errand })
  play_until(edit story, :farewell)
  frame = draw_pass(scenery, story)
  expect (shows_thing(frame, :cavy), shows_thing(frame, :duck)) == expected
}

test "he holds up the gift that corrects his sky, and then it joins the others on his wall" {
  (scenery, gift) = (Scenery(), Subject.good(:jaguar))
  keepsakes: List<Subject> = [:good(:lord), :good(:litter), :good(:chili), :place(:desert)]
  var story = picturing(Life { errand: 25, keepsakes }, :jaguar)
  for stage in [Stage.traveler_coming(gift), :gift_given(gift), :resting] {
    play_until(edit story, stage)
    frame = draw_pass(scenery, story)
    expect keepsakes.all(subject => shows(frame, real_sprite(subject)))
    expect shows(frame, real_sprite(gift)) == (stage == :resting)

    // He's facing west, and so is what he holds.
    expect shows(frame, real_sprite(gift).mirrored()) == (stage == :gift_given(gift))
  }
}

// Says whether there's a hut's roof to the west of the runner, and to the east of him.
fn huts_beside(frame: Picture) -> (Bool, Bool) {
  (hem, ridge) =
    (Picture.parse("rrrrrrrr"), Picture.parse("kkkkkkkkkkkkkkk\nyyyyyyyyyyyyyyy\nyyyyyyyyyyyyyyy"))
  expect shows(cropped(frame, 235, 200, 10, 50), hem)
  (shows(cropped(frame, 0, 170, 235, 50), ridge), shows(cropped(frame, 245, 170, 235, 50), ridge))
}

test "he's drawn on the near side of each hut, with open road between them" {
  scenery = Scenery()
  var story = Story(Life {}), views = List<(Bool, Bool)>()
  while story.life.errand < 2 {
    huts = huts_beside(draw_pass(scenery, story))
    if views.last() != huts { views.push(huts) }
    play(edit story, 2000)
  }

  west = (true, false)
  neither = (false, false)
  east = (false, true)
  expect views == [west, neither, east, neither, west]
}

test "he's drawn white-haired at the end, and his successor young and in another tunic" {
  scenery = Scenery()
  (errand, hair, hem) = each((13, "wwwww", "rrrrrrrr"), (14, "kkkkk", "gggggggg"))
  var story = Story(Life { errand })
  for stage in [Stage.carrying, :handing_over] {
    play_until(edit story, stage)
    runner = cropped(draw_pass(scenery, story), 230, 210, 20, 40)
    expect shows(runner, Picture.parse("{hair}\nyyyyy")) and shows(runner, Picture.parse("k{hem}k"))
  }
}

fn commonest_ink(picture: Picture) -> Ink? {
  pixels = List.filled_by(
    picture.width * picture.height,
    i => picture.at(i % picture.width, i / picture.width),
  )
  Ink.all.max_by(ink => pixels.count(pixel => pixel == ink))
}

test "the pass goes through dawn, day, dusk and night, and its grass through the seasons" {
  scenery = Scenery()
  var story = Story(Life {})

  // Each has a second of the story, and the colors of the lower sky and of a sunny hillside.
  moments: List<(Int, Ink, Ink)> = [
    (5, :berry, :moss), (15, :sky, :moss), (46, :earth, :earth), (55, :night, :slate),
    (65, :berry, :moss), (85, :slate, :moss), (150, :sky, :maize), (200, :sky, :wool),
    (270, :sky, :moss),
  ]

  for (second, sky_ink, grass_ink) in moments {
    play(edit story, second * 1000 - story.clock_ms)
    frame = draw_pass(scenery, story)
    expect commonest_ink(cropped(frame, 0, 112, pass_width, 10)) == sky_ink
    expect commonest_ink(cropped(frame, 0, 200, pass_width, 14)) == grass_ink
  }
}

test "the stars come out at night" {
  var story = Story(Life {})
  play(edit story, 52_000)
  story.touch(:macaw)
  story.daydream(look_up_ms)
  frame = draw_pass(Scenery(), story)
  expect count_patches(pass_width, sky_height, (x, y) => frame.at(x, y) is some(:sky | :maize))
    > 100
}

// Says whether an ink comes and goes on the bank under the road. While he stands still, nothing
// moves there but the weather.
fn flickers(frames: [Picture], ink: Ink) -> Bool {
  any y in 252..pass_height {
    any x in 0..pass_width {
      frames.map(frame => frame.at(x, y) == ink) == [false, true, false]
    }
  }
}

test "rain falls in the rains, frost glints in the frosts, and the other seasons are clear" {
  scenery = Scenery()
  weather = [0, 1, 2, 3].map(errand => {
    var story = Story(Life { errand }), frames = List<Picture>()
    play_until(edit story, :handing_over)
    for _ in 0..3 {
      frames.push(draw_pass(scenery, story))
      play(edit story, 700)
    }

    (season_at(story.clock_ms), flickers(frames, :sky), flickers(frames, :wool))
  })

  expect weather == [
    (:sowing, false, false), (:rains, true, false), (:harvest, false, false),
    (:frosts, false, true),
  ]
}
