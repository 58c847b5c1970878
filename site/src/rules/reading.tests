test "the tally grows by one knot at a time, until the cord runs out" {
  var reading = Reading(Cord { good: :crab, count: 122 })
  for expected in [0, 100, 110, 120, 121, 122] {
    reading.advance(599)
    expect reading.tally() == expected and not reading.is_done
    reading.advance(1)
  }

  expect reading.is_done and reading.tally() == 122
}

test "feeling a finished cord again doesn't restart its clouds" {
  var reading = Reading(Cord { good: :crab, count: 1 })
  reading.feel_next()
  reading.feel_next()
  reading.advance(5000)
  reading.feel_next()
  expect reading.idle_ms == 5000
}
