fn is_usable(address: Address, length: Length) -> Bool {
  Block(address, length).edge_of(address) is none
}

test "two devices have different addresses, which devices could really have" (
  length: Length,
  seed: u32,
) {
  var rng = random.new(seed)
  question = deal(:neighbor, length, edit rng)
  other = question.probe() else panic("there's no second device")
  expect other != question.host
  expect is_usable(question.host, length) and is_usable(other, length)
}

test "yes and no are about equally likely" {
  var rng = random.new(1)
  length = each(8, 20, 30)
  yeses = List
    .filled_by(400, _ => deal(:neighbor, length, edit rng))
    .count(question => question.answer() == :inside(true))
  expect 160 < yeses < 240
}

test "a routing table has five different routes, and ends with the default" (
  length: Length,
  seed: u32,
) {
  var rng = random.new(seed)
  :route(_, table) = deal(:route, length, edit rng).ask else panic("there's no table")
  expect table.size == 5 and Set.of(table).size == 5
  expect table.last() == routes.default_route
}

test "the other device may be in the block on either side" {
  var rng = random.new(1)
  asked = List.filled_by(100, _ => deal(:neighbor, 27, edit rng))
  offsets = asked.filter_map(one => Int((try one.probe()).bits) / 32 - one.host.bits / 32)
  expect Set.of(offsets) == Set.of([-1, 0, 1])
}

test "the best route may be the question's own block, a broader rival or the default" {
  var rng = random.new(1), own = 0, rival = 0, fallback = 0
  for _ in 0..200 {
    asked = deal(:route, 27, edit rng)
    if asked.answer() == :route(asked.block()) {
      own += 1
    } else if asked.answer() == :route(routes.default_route) {
      fallback += 1
    } else {
      rival += 1
    }
  }

  expect own > 60 and rival > 60 and fallback > 0
}

test "every edge of every length can be dealt" {
  (edge, past_first, blocks) =
    each((Edge.before, -1, 0), (Edge.first, 0, 0), (Edge.last, -1, 1), (Edge.after, 0, 1))
  var rng = random.new(2)
  for length in 8..=30 {
    question = deal_at_edge(edge, length, edit rng)
    size = 1 << (32 - length)
    expected = (Int(question.host.bits) / size + blocks) * size + past_first
    expect question.probe() == Address { bits: u32(expected) }
  }
}

// This is why the search for one ends, and soon.
test "every length has plenty of fair trials, in each kind of question that has them" {
  var rng = random.new(3)
  kind = each(Kind.mask, :length, :first, :last, :two_masks, :route)
  for length in 8..=30 {
    expect List
        .filled_by(200, _ => deal(kind, length, edit rng))
        .count(asked => asked.is_fair_trial())
      >= 20
  }
}

test "a closing check may ask for either end" {
  var rng = random.new(4)
  for length in 8..=30 {
    kinds = List.filled_by(30, _ => deal_closing(length, edit rng).kind())
    expect Set.of(kinds) == Set.of([Kind.first, :last])
  }
}

// This is also why the search for a pair with the wanted answer ends.
test "two masks have every answer that their first length allows" {
  var rng = random.new(5)
  for length in 8..=30 {
    answers = List.filled_by(60, _ => deal(:two_masks, length, edit rng).answer())
    expect Set.of(answers).size == if length is 8 | 30 { 3 } else { 4 }
  }
}

test "over a range, each of the four answers is right about as often" {
  var rng = random.new(6)
  shortest = each(8, 16, 24)
  asked =
    List.filled_by(2000, index => deal(:two_masks, shortest + index % (31 - shortest), edit rng))
  for sides in Sides.all {
    expect 440 < asked.count(one => one.answer() == :sides(sides)) < 560
  }
}

test "the second mask may be up to eight bits longer or shorter" {
  var rng = random.new(7)
  gaps = List
    .filled_by(300, _ => deal(:two_masks, 20, edit rng))
    .filter_map(asked => if asked.ask is :two_masks(_, other) { other - 20 } else { none })
  for gap in -9..=9 { expect gaps.has(gap) == (1 <= gap.abs() <= 8) }
}
