import ./examples { about, at_edge }

const device = "10.20.4.77/27"

// A length that has been missed, and has since had these edges settled.
fn missed_then_settled(edges: [Edge]) -> Standing {
  var standing = Standing()
  standing.record_miss()
  for edge in edges { standing.record_right(at_edge(device, edge)) }
  standing
}

test "three right answers in a row make a length solid" {
  var standing = Standing()
  for strength in [Strength.untried, :learning, :learning, :solid] {
    expect standing.strength() == strength
    standing.record_right(about(device, :mask))
  }
}

test "a missed length stays weak until all four edges are judged correctly, and then closed" {
  var standing = missed_then_settled([])
  for _ in 0..10 { standing.record_right(about(device, :mask)) }
  for edge in [Edge.first, :first, :last, :before] { standing.record_right(at_edge(device, edge)) }
  expect standing.strength() == :weak and standing.owed == [:after]
  standing.record_right(at_edge(device, :after))
  expect standing.strength() == :weak and standing.owes_only_closing()

  // The closing check isn't one of the run of three.
  for strength in [Strength.learning, :learning, :learning, :solid] {
    standing.record_right(about(device, :last))
    expect standing.strength() == strength
  }
}

test "only a typed boundary that takes working out at that length closes it" {
  var standing = missed_then_settled(Edge.all)
  standing.record_right(
    each(
      // A /26 and a /28 start at 10.20.4.64 too.
      about(device, :first),
      about(device, :mask),
      at_edge(device, :last),
    )
  )
  expect standing.owes_only_closing()
}

test "a fair boundary doesn't count while an edge is owed" {
  var standing = missed_then_settled([:before, :first, :last])
  standing.record_right(about(device, :last))
  standing.record_right(at_edge(device, :after))
  expect standing.owes_only_closing()
}

test "a miss in place of the closing check owes everything afresh" {
  var standing = missed_then_settled(Edge.all)
  standing.record_miss()
  standing.record_right(about(device, :last))
  expect standing.owed == Edge.all
  for edge in Edge.all { standing.record_right(at_edge(device, edge)) }
  expect standing.owes_only_closing()
}
