import ../rules/bundle { Cord, Good, Subject, for_errand }
import ../rules/flock { figure_height }
import ../rules/helpers { having_felt, picturing, play, play_until, wamans_fish }
import ../rules/imagination { imagine }
import ../rules/knots { Count }
import ../rules/life { Life }
import ../rules/narration { ingredients }
import ../rules/rafter { HungCord }
import ../rules/story { Stage }
import ../rules/tying { OwnCord }
import ./helpers as art_helpers {
  collage, count_layer, count_patches, cropped, has_cloud_like, has_shape_of, is_at, patches_on,
  shows,
}
import ./pass { draw_pass }
import ./scenery { Scenery }
import ./terrain { pass_height, pass_width }

// Nothing on the hills reaches above this row, so it can't hide the distant place.
const skyline = 170

// Returns the top left corner of each copy of a figure along the horizon, from left to right.
fn find_on_horizon(scenery: Scenery, story: Story, figure: Figure) -> List<(Int, Int)> {
  var layer = Picture(pass_width, pass_height), corners = List<(Int, Int)>()
  draw_place(edit layer, story, story.runner_x() - pass_width / 2)
  expect is_at(draw_pass(scenery, story), cropped(layer, 0, 0, pass_width, skyline), 0, 0)

  // Its neighbors overlap its first and last columns, and the mist covers its foot.
  middle = cropped(collage(figure), 1, 0, figure_width - 2, figure_height - 2)
  for left in 0..pass_width {
    for top in sky_height..skyline {
      if has_shape_of(
        middle,
        place_zoom,
        (x, y) => layer.at(left + x, top + y) is some(ink) and ink != :slate,
      ) {
        corners.push((left, top))
      }
    }
  }

  corners
}

test "each cloud over the pass, and the horizon, has the shape that this runner imagines" {
  set_time_limit(120s)
  scenery = Scenery()
  errand = each(0, 14, 28) + each(0..4)
  bundle = for_errand(errand)
  place = Subject.place(bundle.place)
  for cord in bundle.cords {
    good = Subject.good(cord.good)
    for life in [Life { errand, keepsakes: [good] }, Life { errand, keepsakes: [place] }] {
      story = picturing(life, cord.good)
      expect not find_on_horizon(scenery, story, imagine(life, place)).is_empty()

      // It's still dawn, when the sky has none of the clouds' colors.
      (frame, drawing) = (draw_pass(scenery, story), collage(imagine(life, good)))
      for spot in arrange(cord.count, cord.count, story.clock_ms / beat_ms) {
        expect has_cloud_like(frame, spot, drawing)
      }
    }
  }
}

test "the horizon can't be taken for more fish, rafts, crabs or cotton plants" {
  (errand, good, count) =
    each((28, Good.fish, 2), (28, Good.raft, 128), (28, Good.crab, 26), (10, Good.cotton, 22))
  story = picturing(Life { errand }, good)
  var sky = Picture(pass_width, sky_height)
  draw_place(edit sky, story, 0)
  sky.paste(count_layer(story), 0, 0, unwashed)
  expect patches_on(sky) == count

  horizon = ingredients(imagine(story.life, :place(story.bundle.place)))
  expect ingredients(imagine(story.life, :good(good))).filter(shape => horizon.has(shape)) == []
}

fn plain_cloud() -> Picture {
  cloud = puff.condense(1, 0)
  var drawing = Picture(figure_width, figure_height)
  for y in 0..figure_height {
    for x in 0..figure_width {
      if cloud.at(x + 1, y + 1) == :wool { drawing.dot(x, y, :wool) }
    }
  }

  drawing
}

fn first_cloud_has_shape_of(drawing: Picture, story: Story) -> Bool {
  reading = story.reading else return false
  spot = arrange(reading.cord.count, 1, story.clock_ms / beat_ms)[0]
  has_cloud_like(count_layer(story), spot, drawing)
}

test "a cloud is plain while he counts, then his guess, and the real thing only after the gift" {
  (life, fish) = (Life { errand: 4 }, Subject.good(:fish))
  real = imagine(Life { keepsakes: [fish] }, fish)
  drawings = [plain_cloud(), collage(imagine(life, fish)), collage(real)]

  var story = Story(life)
  while (story.reading?.tally() else 0) == 0 { play(edit story, 100) }
  expect drawings.map(drawing => first_cloud_has_shape_of(drawing, story)) == [true, false, false]
  play_until(edit story, :gift_given(fish))
  expect drawings.map(drawing => first_cloud_has_shape_of(drawing, story)) == [false, true, false]
  play(edit story, 2000)
  expect drawings.map(drawing => first_cloud_has_shape_of(drawing, story)) == [false, false, true]
}

test "a runner who was given a macaw pictures 76 real macaws" {
  // This is written out, so that it stays a macaw whatever `real_sprite` gives.
  macaw = Picture.parse("""
    ............wwww....
    ...........wwwwww...
    ...........wwwkwww..
    ..........wwwwwwwww.
    .........wwwwwww..w.
    ........wwwkwwww....
    .......wwwwkwwww....
    ......wwwwkwwww.....
    .....wwwwkwwww......
    ....wwwwwwwww.......
    ...wwww.....w.......
    ..www......www......
    .ww.................
    """)

  story = picturing(Life { errand: 5, keepsakes: [:good(:macaw)] }, :macaw)
  frame = draw_pass(Scenery(), story)
  macaws = count_patches(pass_width, sky_height, (left, top) => {
    has_shape_of(macaw, 1, (x, y) => frame.at(left + x, top + y) == :wool)
  })

  expect macaws == 76
}

test "from the first knot until he rests, the sky has his tally of clouds and no others" {
  set_time_limit(120s)
  (scenery, white) = (Scenery(), Picture.parse("w"))

  // These have a traveler in the rains, a harvest, a traveler in the frosts, and a farewell.
  var story = Story(Life { errand: each(1, 2, 11, 13) })
  while (story.reading?.tally() else 0) == 0 { play(edit story, 100) }
  while story.reading is some(reading) and (story.stage != :resting or story.ms_left() >= 2000) {
    var sky = cropped(draw_pass(scenery, story), 0, 0, pass_width, sky_height)
    for spot in arrange(reading.cord.count, reading.tally(), story.clock_ms / beat_ms) {
      (width, height) = (figure_width * spot.zoom, figure_height * spot.zoom)
      expect shows(cropped(sky, spot.x, spot.y, width, height), white)
      sky.box(spot.x, spot.y, width, height, :night)
    }

    expect not shows(sky, white)
    play(edit story, 700)
  }

  expect story.stage == :resting
}

// Says how far a place's figure goes eastward in a second as he stands still, and if it heaves.
fn drift_on(errand: Size, place: Place) -> (Int, Bool) {
  (scenery, figure) = (Scenery(), imagine(Life { errand }, :place(place)))
  var story = Story(Life { errand })
  play_until(edit story, :handing_over)
  earlier = find_on_horizon(scenery, story, figure)[0]
  play(edit story, 1000)
  later = find_on_horizon(scenery, story, figure).min_by(corner => (corner.0 - earlier.0).abs())
    else panic("the place has gone")
  (later.0 - earlier.0, later.1 != earlier.1)
}

test "the sea is a terrace that moves, and Cusco stands still" {
  expect drift_on(0, :sea) == (14, true)
  expect drift_on(3, :cusco) == (0, false)
}

// Reads back that the pass has just `count` of a figure, and no other cloud, over a place.
fn expect_sky(scenery: Scenery, story: Story, count: Count, figure: Figure, place: Figure) {
  expect not find_on_horizon(scenery, story, place).is_empty()
  layer = count_layer(story)
  expect patches_on(layer) == count

  var sky = cropped(draw_pass(scenery, story), 0, 0, pass_width, sky_height)
  expect is_at(sky, layer, 0, 0)
  for spot in arrange(count, count, story.clock_ms / beat_ms) {
    expect has_cloud_like(layer, spot, collage(figure))
    sky.box(spot.x, spot.y, figure_width * spot.zoom, figure_height * spot.zoom, :night)
  }

  expect not shows(sky, Picture.parse("w"))
}

test "after a farewell the sky keeps the handed-down monkeys, over the boy's own forest" {
  (monkey, forest) = (Subject.good(:monkey), Subject.place(:forest))
  kusi = Life { errand: 14, keepsakes: [monkey] }
  var story = Story(Life { errand: 13, keepsakes: [forest, monkey] })
  play_until(edit story, :heir_coming)
  play(edit story, 10_000)
  expect_sky(Scenery(), story, 44, imagine(kusi, monkey), imagine(kusi, forest))
}

test "at any stage, the sky follows his own cord within two seconds, over the thing's own place" {
  set_time_limit(120s)

  // The bundle is from the desert, and the stage is all but over, when a rest's clouds have faded.
  (scenery, life) = (Scenery(), Life { errand: 2, keepsakes: [:good(:jaguar)], felt: [:fish] })
  var story = Story(life)
  play_until(edit story, each(Stage.announced, Stage.carrying, Stage.handing_over, Stage.resting))
  play(edit story, story.ms_left() - 100)
  story.take_out_own_cord()
  for _ in 0..23 { story.take_step(:tie(:one)) }
  play(edit story, 2000)
  expect_sky(scenery, story, 23, imagine(life, :good(:fish)), imagine(life, :place(:sea)))
  story.take_step(:tie(:hundred))
  expect_sky(scenery, story, 123, imagine(life, :good(:fish)), imagine(life, :place(:sea)))
  story.choose(:jaguar)
  play(edit story, 2000)
  expect_sky(scenery, story, 123, imagine(life, :good(:jaguar)), imagine(life, :place(:forest)))
}

test "a bare cord clears the sky of the bundle's figures, and of its own" {
  var story = picturing(Life { tied: OwnCord { good: :fish, count: each(0, 1) } }, :fish)
  story.take_out_own_cord()
  play(edit story, 2000)
  story.take_step(:untie(:one))
  var layer = Picture(pass_width, pass_height)
  draw_place(edit layer, story, 0)
  draw_count(edit layer, story)
  expect layer == Picture(pass_width, pass_height)
}

test "Kusi, who remembers nothing, gathers 102 fish, and pictures Waman's and then his own" {
  set_time_limit(120s)
  life = Life { errand: 14, rafter: [wamans_fish] }
  var story = Story(life)
  story.touch_hung(wamans_fish)
  for count in [0, 100, 101, 102] {
    expect patches_on(count_layer(story)) == count
    play(edit story, 600)
  }

  // He goes on to two, three, seven and eight seconds after the count's end, and a minute more.
  scenery = Scenery()
  for (ms, picturer) in [
    (2000, Life {}),
    (1000, Life {}),
    (4000, life),
    (1000, life),
    (60_000, life),
  ] {
    play(edit story, ms)
    expect_sky(scenery, story, 102, imagine(picturer, :good(:fish)), imagine(life, :place(:sea)))
  }
}

test "a hung cord's count is in the sky before the change and after it, over his own horizon" {
  set_time_limit(120s)
  (waman, kusi, mayta) = (Life {}, Life { errand: 14 }, Life { errand: 28 })
  (sinchi, corrected) = (Life { errand: 42 }, Life { ..kusi, keepsakes: [:good(:fish)] })

  // Each has who feels the cord, who tied it, what it says, and whose picture comes first.
  cases: List<(Life, Life, Cord, Life)> = [
    (mayta, waman, Cord { good: :jaguar, count: 7 }, waman),
    (mayta, kusi, Cord { good: :macaw, count: 23 }, kusi),
    (kusi, waman, Cord { good: :fish, count: 5 }, waman),
    (kusi, waman, Cord { good: :fish, count: 23 }, waman),
    (kusi, waman, Cord { good: :lord, count: 1 }, waman),
    (sinchi, kusi, Cord { good: :cup, count: 140 }, kusi),
    (sinchi, waman, Cord { good: :fish, count: 40 }, sinchi),
    (mayta, kusi, Cord { good: :fish, count: 12 }, mayta),
    (corrected, waman, Cord { good: :fish, count: 12 }, corrected),
  ]

  (life, tier, cord, first) = each(cases)
  hung = HungCord { generation: tier.generation(), cord }
  (scenery, horizon) = (Scenery(), imagine(life, :place(cord.good.place)))
  var story = having_felt(Life { ..life, rafter: [hung] }, hung)
  for (ms, picturer) in [(3000, first), (5000, life)] {
    play(edit story, ms)
    expect_sky(scenery, story, cord.count, imagine(picturer, :good(cord.good)), horizon)
  }
}
