test "three right answers in a row make a length solid" {
  var standing = Standing()
  for strength in [Strength.untried, :learning, :learning, :solid] {
    expect standing.strength() == strength
    standing.record_right(none)
  }
}

test "a missed length stays weak until all four edges are judged correctly" {
  var standing = Standing()
  standing.record_miss()
  for _ in 0..10 { standing.record_right(none) }
  for edge in [Edge.first, :first, :last, :before] { standing.record_right(edge) }
  expect standing.strength() == :weak and standing.owed == [:after]
  standing.record_right(:after)
  expect standing.strength() == :learning
}
