import ../helpers { having_felt, picturing, play, play_until, wamans_fish }

test "putting his cord away returns to the very same story, partway through a count" {
  var story = picturing(Life { errand: 1 }, :monkey)
  for _ in 0..4 { story.touch(:jaguar) }
  var undisturbed = copy story

  story.take_out_own_cord()
  for _ in 0..5 { story.take_step(:tie(:one)) }
  story.touch(:macaw)
  play(edit story, 60_000)
  expect story.reading_on_show()?.cord == bundle.Cord { good: :monkey, count: 5 }
  story.put_away()
  undisturbed.take_up(story.life)
  expect story == undisturbed and story.reading_on_show()?.tally() == 30

  play_until(edit story, :gift_given(:good(:jaguar)))
  expect story.life.own_count() == 5
}

test "his cord can be taken out at any stage but a visit's or a farewell's" {
  var story = Story(Life { errand: 11, felt: [:fish] }), refused = Set<Stage>()
  while story.bearer.errand < 14 {
    story.take_out_own_cord()
    if story.cord_out is none { refused.add(story.stage) }
    story.put_away()
    play(edit story, 1000)
  }

  lord = Subject.good(:lord)
  expect refused
    == Set.of([Stage.traveler_coming(lord), :gift_given(lord), :heir_coming, :farewell])
}

test "a hung cord is remembered only if it's felt to the end, and has no say in the gift" {
  var story = picturing(Life { errand: 15, rafter: [wamans_fish] }, :cup)
  for _ in 0..4 { story.touch_hung(wamans_fish) }
  expect story.reading_on_show()?.tally() == 102
  story.put_away()
  play(edit story, 1000)
  expect story.life.remembered() == [:cup]

  story.touch_hung(wamans_fish)
  play(edit story, 5000)
  story.put_away()
  expect story.life.remembered() == [:fish, :cup] and story.counted == [:cup]
  play_until(edit story, :gift_given(:good(:cup)))
  story.touch_hung(wamans_fish)
  expect story.cord_out is none
}

test "a hung cord starts over only once his own picture has taken shape" {
  // Kusi tries Waman's guess first, unless he has a real fish. Sinchi has nothing to try.
  cases: List<(Life, Int)> = [
    (Life { errand: 14 }, 6200),
    (Life { errand: 14, keepsakes: [:good(:fish)] }, 1200),
    (Life { errand: 42 }, 1200),
  ]

  (life, forming_ms) = each(cases)
  var story = having_felt(Life { ..life, rafter: [wamans_fish] }, wamans_fish)
  for _ in 0..forming_ms / 100 {
    untouched = story
    story.touch_hung(wamans_fish)
    expect story == untouched
    play(edit story, 100)
  }

  story.touch_hung(wamans_fish)
  expect story.reading_on_show()?.tally() == 0
}

test "at any moment of a try, he can put the cord away or take out another" {
  macaws = HungCord { generation: 1, cord: bundle.Cord { good: :macaw, count: 23 } }
  var story = having_felt(Life { errand: 28, rafter: [wamans_fish, macaws] }, wamans_fish)
  play(edit story, each(0, 600, 3000, 5600))
  var other = copy story, own = copy story
  other.touch_hung(macaws)
  expect other.cord_out == :feeling(Feeling(macaws))
  own.take_out_own_cord()
  expect own.cord_out is some(:tying(_))
  story.put_away()
  expect story.cord_out is none and story.life.remembered() == [:fish]
}
