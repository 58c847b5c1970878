import ./tying { OwnCord, OwnCount, Step }

fn having_tried(step: Step, count: OwnCount) -> Story {
  var story = Story(Life { felt: [:fish], tied: OwnCord { good: :fish, count } })
  story.take_out_own_cord()
  story.take_step(step)
  story
}

test "the news tells of each exchange, and of why a step is refused" {
  cases: List<(OwnCount, Step, Text)> = [
    (28, :tie(:one), "He ties a one."),
    (29, :tie(:hundred), "He ties a hundred."),
    (29, :tie(:one), "the ten ones become a ten."),
    (99, :tie(:ten), "the ten tens become a hundred."),
    (99, :tie(:one), "Ten ones become a ten, and ten tens become a hundred."),
    (139, :tie(:ten), "can't tie a ten. That would go above 140"),
    (30, :untie(:ten), "He unties a ten."),
    (30, :untie(:one), "He breaks a ten into ten ones"),
    (100, :untie(:ten), "a hundred into ten tens, and unties"),
    (100, :untie(:one), "a hundred into ten tens, and a ten into ten ones"),
    (99, :untie(:hundred), "can't untie a hundred. That would go below 0"),
  ]

  for (count, step, words) in cases { expect news(having_tried(step, count)).contains(words) }
}

test "the news of a step ends when another tab changes the cord" {
  var story = having_tried(:untie(:one), 0)
  story.take_up(Life { ..story.life, tied: OwnCord { good: :fish, count: 10 } })
  expect news(story).starts_with("This is Waman's own cord.")
}
