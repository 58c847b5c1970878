import ./helpers { having_felt, picturing, play, play_until, wamans_fish }

test "he carries one bundle east, and the next one back" {
  var story = Story(Life {})
  expect story.runner_x() == west_post
  play_until(edit story, :handing_over)
  expect story.runner_x() == east_post
  play_until(edit story, :carrying)
  expect story.runner_x() == east_post and story.reading is none and story.counted == []
  play_until(edit story, :handing_over)
  expect story.runner_x() == west_post
}

test "left alone, he counts the first cord himself" {
  var story = Story(Life {})
  play_until(edit story, :handing_over)
  expect story.counted == [:fish]
}

test "a second touch hurries the count, and touching another cord starts afresh" {
  var story = Story(Life {})
  play_until(edit story, :carrying)
  story.touch(:crab)
  story.touch(:crab)
  expect story.reading?.tally() == 100 and story.gaze_ms == look_up_ms
  story.touch(:raft)
  expect story.reading?.tally() == 0 and story.counted == []
  story.touch(:macaw)
  expect story.reading?.cord.good == :raft
}

test "a cord can be counted again as soon as its clouds have taken shape" {
  var story = Story(Life {})
  play_until(edit story, :carrying)
  for _ in 0..6 { story.touch(:fish) }
  story.daydream(1199)
  story.touch(:fish)
  expect story.reading?.tally() == 40 and story.cord_at_hand() == :fish
  story.daydream(1)
  expect story.cord_at_hand() == :raft
  story.touch(:fish)
  expect story.reading?.tally() == 0
}

test "he finishes a count before he hands the bundle over" {
  var story = Story(Life {})
  play_until(edit story, :carrying)
  play(edit story, story.life.crossing_ms() - 200)
  story.touch(:crab)
  play(edit story, 3000)
  expect story.stage == :carrying and story.runner_x() == east_post
  play_until(edit story, :handing_over)
  expect story.reading?.tally() == 126
}

test "a traveler brings what he was picturing" {
  var story = picturing(Life { errand: 1 }, :macaw)
  play_until(edit story, :traveler_coming(:good(:macaw)))
  expect story.life == Life { errand: 1, felt: [:macaw] }
  play_until(edit story, :gift_given(:good(:macaw)))
  expect story.life == Life { errand: 2, keepsakes: [:good(:macaw)], felt: [:macaw] }
  play_until(edit story, :announced)
  expect story.life.errand == 2
}

test "if he has that already, the traveler corrects the place" {
  var story = picturing(Life { errand: 1, keepsakes: [:good(:macaw)] }, :macaw)
  play_until(edit story, :resting)
  expect story.life.keepsakes == [:good(:macaw), :place(:forest)]
}

test "the traveler at 40 brings the place, or else the good, or else doesn't come" {
  (crab, sea) = (Subject.good(:crab), Subject.place(:sea))
  cases: List<(List<Subject>, List<Subject>)> = [
    ([], [sea]),
    ([sea], [sea, crab]),
    ([crab, sea], [crab, sea]),
  ]
  for (keepsakes, expected) in cases {
    var story = picturing(Life { errand: 8, keepsakes }, :crab)
    play_until(edit story, :resting)
    expect story.life == Life { errand: 9, keepsakes: expected, felt: [:crab] }
  }
}

test "a whole life brings four gifts, and then a younger runner" {
  var story = Story(Life {})
  while story.stage != :heir_coming { play(edit story, 100) }
  expect story.life.age() == 55 and story.runner_x() == west_post
  expect story.life.keepsakes == [:good(:monkey), :good(:fish), :place(:sea), :good(:lord)]
  play_until(edit story, :farewell)
  expect story.life == Life { errand: 14, keepsakes: [:good(:lord)] }
}

// Times his next run by watching where he is, from one hut to the other.
fn time_crossing(edit story: Story) -> Int {
  play_until(edit story, :announced)
  start = story.runner_x()
  play_until(edit story, :carrying)
  var ms = 0
  while (story.runner_x() - start).abs() < east_post - west_post {
    play(edit story, 100)
    ms += 100
  }

  ms
}

test "each run takes longer than his last, until the next runner starts afresh" {
  var story = Story(Life {}), times = List<Int>()
  for _ in 0..15 { times.push(time_crossing(edit story)) }
  expect every errand in 1..14 { times[errand] >= times[errand - 1] + 1000 }
  expect (times[0], times[13], times[14]) == (28_600, 56_300, 28_600)
}

test "whichever cords are touched, each of six runners gets four new keepsakes" (
  choices: List<u8>,
) {
  var story = Story(Life {})
  for errand in 0..6 * 14 {
    play_until(edit story, :carrying)
    story.touch(story.bundle.cords[(choices.get(errand % max(choices.size, 1)) else 0) % 3].good)
    play_until(edit story, :handing_over)
    if errand % 14 == 13 {
      expect Set.of(story.life.keepsakes).size == if errand == 13 { 4 } else { 5 }
    }
  }
}

test "he remembers a thing only once he has felt its cord to the end" {
  var story = Story(Life {})
  play_until(edit story, :carrying)
  for _ in 0..3 { story.touch(:crab) }
  for _ in 0..5 { story.touch(:fish) }
  expect story.reading?.tally() == 40 and story.life.remembered() == []
  story.touch(:fish)
  expect story.life.remembered() == [:fish]
  play_until(edit story, :announced)
  expect story.life.remembered() == [:fish]
}

test "the boy remembers his keepsake if it's a thing, and not the count that's still in the sky" {
  (newest, remembered) = each((Subject.good(:macaw), 1), (Subject.place(:sea), 0))
  var story = Story(Life { errand: 13, keepsakes: [:good(:fish), newest] })
  play_until(edit story, :heir_coming)
  expect story.life.remembered() == [Good.fish, Good.monkey, Good.macaw][..2 + remembered]
  play_until(edit story, :announced)
  expect story.life.remembered() == [Good.macaw][..remembered]
}

test "putting his cord away returns to the very same story, partway through a count" {
  var story = picturing(Life { errand: 1 }, :monkey)
  for _ in 0..4 { story.touch(:jaguar) }
  var undisturbed = copy story

  story.take_out_own_cord()
  for _ in 0..5 { story.take_step(:tie(:one)) }
  story.touch(:macaw)
  play(edit story, 60_000)
  expect story.reading_on_show()?.cord == bundle.Cord { good: :monkey, count: 5 }
  story.put_away()
  undisturbed.take_up(story.life)
  expect story == undisturbed and story.reading_on_show()?.tally() == 30

  play_until(edit story, :gift_given(:good(:jaguar)))
  expect story.life.own_count() == 5
}

test "his cord can be taken out at any stage but a visit's or a farewell's" {
  var story = Story(Life { errand: 11, felt: [:fish] }), refused = Set<Stage>()
  while story.bearer.errand < 14 {
    story.take_out_own_cord()
    if story.cord_out is none { refused.add(story.stage) }
    story.put_away()
    play(edit story, 1000)
  }

  lord = Subject.good(:lord)
  expect refused
    == Set.of([Stage.traveler_coming(lord), :gift_given(lord), :heir_coming, :farewell])
}

// Plays a runner's whole life, in which he ties a cord. Returns who left what on the rafter.
fn serve(edit story: Story, count: Int) -> List<(Int, Int)> {
  play_until(edit story, :handing_over)
  story.take_out_own_cord()
  for _ in 0..=count { story.take_step(:tie(:one)) }
  story.take_step(:untie(:one))
  story.put_away()
  while story.stage != :farewell { play(edit story, 1000) }
  story.life.rafter.map(hung => (Int(hung.generation), Int(hung.cord.count)))
}

test "a bare cord isn't hung, and an eighth cord displaces the oldest" {
  var story = Story(Life {})
  expect serve(edit story, 1) == [(0, 1)]
  expect serve(edit story, 0) == [(0, 1)]
  for count in 2..=7 { expect serve(edit story, count).size == count }
  full = [(2, 2), (3, 3), (4, 4), (5, 5), (6, 6), (7, 7), (8, 8)]
  expect serve(edit story, 8) == full
  expect serve(edit story, 0) == full
}

test "a hung cord is remembered only if it's felt to the end, and has no say in the gift" {
  var story = picturing(Life { errand: 15, rafter: [wamans_fish] }, :cup)
  for _ in 0..4 { story.touch_hung(wamans_fish) }
  expect story.reading_on_show()?.tally() == 102
  story.put_away()
  play(edit story, 1000)
  expect story.life.remembered() == [:cup]

  story.touch_hung(wamans_fish)
  play(edit story, 5000)
  story.put_away()
  expect story.life.remembered() == [:fish, :cup] and story.counted == [:cup]
  play_until(edit story, :gift_given(:good(:cup)))
  story.touch_hung(wamans_fish)
  expect story.cord_out is none
}

test "a hung cord starts over only once his own picture has taken shape" {
  // Kusi tries Waman's guess first, unless he has a real fish. Sinchi has nothing to try.
  cases: List<(Life, Int)> = [
    (Life { errand: 14 }, 6200),
    (Life { errand: 14, keepsakes: [:good(:fish)] }, 1200),
    (Life { errand: 42 }, 1200),
  ]

  (life, forming_ms) = each(cases)
  var story = having_felt(Life { ..life, rafter: [wamans_fish] }, wamans_fish)
  for _ in 0..forming_ms / 100 {
    untouched = story
    story.touch_hung(wamans_fish)
    expect story == untouched
    play(edit story, 100)
  }

  story.touch_hung(wamans_fish)
  expect story.reading_on_show()?.tally() == 0
}

test "at any moment of a try, he can put the cord away or take out another" {
  macaws = HungCord { generation: 1, cord: bundle.Cord { good: :macaw, count: 23 } }
  var story = having_felt(Life { errand: 28, rafter: [wamans_fish, macaws] }, wamans_fish)
  play(edit story, each(0, 600, 3000, 5600))
  var other = copy story, own = copy story
  other.touch_hung(macaws)
  expect other.cord_out == :feeling(Feeling(macaws))
  own.take_out_own_cord()
  expect own.cord_out is some(:tying(_))
  story.put_away()
  expect story.cord_out is none and story.life.remembered() == [:fish]
}
