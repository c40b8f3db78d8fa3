fn is_usable(address: Address, length: Length) -> Bool {
  Block(address, length).edge_of(address) is none
}

test "two devices have different addresses, which devices could really have" (
  length: Length,
  seed: u32,
) {
  var rng = random.new(seed)
  question = deal(:neighbor, length, edit rng)
  other = question.probe() else panic("there's no second device")
  expect other != question.host
  expect is_usable(question.host, length) and is_usable(other, length)
}

test "yes and no are about equally likely" {
  var rng = random.new(1)
  length = each(8, 20, 30)
  yeses = List
    .filled_by(400, _ => deal(:neighbor, length, edit rng))
    .count(question => question.answer() == :inside(true))
  expect 160 < yeses < 240
}

test "a routing table has five different routes, and ends with the default" (
  length: Length,
  seed: u32,
) {
  var rng = random.new(seed)
  :route(_, table) = deal(:route, length, edit rng).ask else panic("there's no table")
  expect table.size == 5 and Set.of(table).size == 5
  expect table.last() == routes.default_route
}

test "every edge of every length can be dealt" {
  (edge, past_first, blocks) =
    each((Edge.before, -1, 0), (Edge.first, 0, 0), (Edge.last, -1, 1), (Edge.after, 0, 1))
  var rng = random.new(2)
  for length in 8..=30 {
    question = deal_at_edge(edge, length, edit rng)
    size = 1 << (32 - length)
    expected = (Int(question.host.bits) / size + blocks) * size + past_first
    expect question.probe() == Address { bits: u32(expected) }
  }
}
