import ./examples { about, cidr, ip, routing, with_masks }
import ./question { Ask }

fn typed(device: Str, ask: Ask, given: Str) -> Slip? {
  examine(about(device, ask), :address(ip(given)))?.slip
}

fn said(device: Str, other: Str, is_inside: Bool) -> Slip? {
  examine(about(device, :neighbor(ip(other))), :inside(is_inside))?.slip
}

test "masks" {
  expect typed("10.20.4.77/27", :mask, "255.255.255.224") is none
  expect typed("10.20.4.77/27", :mask, "255.255.255.240") == Slip.wrong_size(28)
  expect typed("10.20.4.77/30", :mask, "255.255.255.255") == Slip.wrong_size(32)
  expect typed("10.20.4.77/27", :mask, "255.255.224.0") == Slip.wrong_octet(19)
  expect typed("10.20.4.77/27", :mask, "0.0.0.31") == Slip.wildcard
  expect typed("10.20.4.77/27", :mask, "255.255.255.223") == Slip.not_a_mask
}

test "lengths" {
  asked = with_masks(about("10.20.37.9/21", :length))
  expect examine(asked, :length(21)) is none
  expect examine(asked, :length(20)) == Miss { slip: :miscounted(20), block: cidr("10.20.32.0/21") }
  expect examine(asked, :length(11))?.slip == Slip.counted_zeros

  // A /16 has as many zeros as ones.
  expect examine(Question { ..asked, length: 16 }, :length(16)) is none
}

test "boundaries in the last octet" {
  expect typed("10.20.4.117/27", :first, "10.20.4.97") == Slip.off_by_one(:first)
  expect typed("10.20.4.117/27", :last, each("10.20.4.126", "10.20.4.128"))
    == Slip.off_by_one(:last)
  expect typed("10.20.4.117/27", :first, "10.20.4.112") == Slip.wrong_size(28)
  expect typed("10.20.4.117/27", :first, "10.20.4.64") == Slip.wrong_size(26)
  expect typed("10.20.4.117/27", :first, "10.20.4.0") == Slip.wrong_size(24)
  expect typed("10.20.4.117/27", :last, "10.20.4.111") == Slip.wrong_size(28)
  expect typed("10.20.4.117/27", :first, "10.20.4.127") == Slip.other_end(:first)
  expect typed("10.20.4.117/27", :first, "10.20.4.128") == Slip.wrong_block
  expect typed("10.20.4.117/27", :first, "10.2.4.96") == Slip.miscopied
  expect typed("10.20.4.117/27", :first, "10.20.4.100") == Slip.unclear
}

test "boundaries in an earlier octet" {
  expect typed("10.20.37.9/20", :last, each("10.20.48.0", "10.20.48.255")) == Slip.off_by_one(:last)
  expect typed("10.20.37.9/20", :first, each("10.20.31.0", "10.20.33.0")) == Slip.off_by_one(:first)
  expect typed("10.20.37.9/20", :last, "10.20.47.0") == Slip.unfilled
  expect typed("10.20.37.9/20", :first, "10.20.32.9") == Slip.unfilled
  expect typed("10.20.37.9/20", :last, "10.20.37.255") == Slip.wrong_octet(24)
  expect typed("10.20.37.9/20", :last, "10.20.39.255") == Slip.wrong_size(21)
}

test "of several lengths that fit, it's one that is one bit out, else /24, else the nearest" {
  expect typed("10.20.4.77/27", :first, "10.20.4.0") == Slip.wrong_size(24)
  expect typed("10.20.4.77/26", :first, "10.20.4.0") == Slip.wrong_size(25)
  expect typed("10.20.4.9/30", :first, "10.20.4.0") == Slip.wrong_size(24)
  expect typed("10.20.4.200/28", :last, "10.20.4.255") == Slip.wrong_size(24)
  expect typed("10.20.4.137/30", :first, "10.20.4.128") == Slip.wrong_size(28)
  expect typed("10.20.38.9/20", :first, "10.20.38.0") == Slip.wrong_octet(24)
  expect typed("10.20.38.9/22", :first, "10.20.38.0") == Slip.wrong_size(23)
}

test "all zeros, all ones and the wildcard are never miscopies" {
  expect typed("10.20.4.77/8", :first, "0.0.0.0") == Slip.unclear
  expect typed("10.20.4.77/8", :last, each("0.255.255.255", "255.255.255.255")) == Slip.unclear
  expect typed("10.0.0.9/24", :last, "0.0.0.255") == Slip.unclear
  expect typed("10.20.4.77/8", :first, "11.0.0.0") == Slip.miscopied
}

test "two devices" {
  expect said("10.20.4.77/27", "10.20.4.96", true) == Slip.off_by_one(:last)
  expect said("10.20.4.77/27", "10.20.4.64", false) == Slip.off_by_one(:first)
  expect said("10.20.37.9/20", "10.20.48.70", true) == Slip.off_by_one(:last)
  expect said("10.20.4.77/27", "10.20.4.110", true) == Slip.wrong_size(26)
  expect said("10.20.4.90/27", "10.20.4.66", false) == Slip.wrong_size(28)
  expect said("10.20.4.77/27", "10.99.4.78", true) == Slip.unclear
  expect said("10.20.4.77/27", "10.20.4.77", false) == Slip.unclear
}

test "one out in the cut octet is an off-by-one on both sides of both edges, in a wide block" {
  expect said("10.20.37.9/20", "10.20.31.70", true) == Slip.off_by_one(:first)
  expect said("10.20.37.9/20", "10.20.32.70", false) == Slip.off_by_one(:first)
  expect said("10.20.37.9/20", "10.20.47.70", false) == Slip.off_by_one(:last)
  expect said("10.20.37.9/21", "10.20.40.70", true) == Slip.off_by_one(:last)
  expect said("10.20.33.9/22", "10.20.36.70", true) == Slip.wrong_size(21)
}

fn chose(destination: Str, route: Str) -> Miss? {
  table = ["10.20.4.64/27", "10.20.4.0/24", "10.20.4.112/28", "0.0.0.0/0"]
  examine(routing(destination, table), :route(cidr(route)))
}

test "a miss among routes names the route that was misjudged" {
  ward = cidr("10.20.4.64/27")
  expect chose("10.20.4.96", "10.20.4.64/27") == Miss { slip: :off_by_one(:last), block: ward }
  expect chose("10.20.4.95", "10.20.4.0/24") == Miss { slip: :off_by_one(:last), block: ward }
  expect chose("10.20.4.95", "0.0.0.0/0") == Miss { slip: :too_broad, block: ward }
  expect chose("10.20.4.70", "10.20.4.0/24") == Miss { slip: :too_broad, block: ward }
  expect chose("10.20.4.100", "10.20.4.112/28")
    == Miss { slip: :wrong_size(27), block: cidr("10.20.4.112/28") }
}

// The blocks are built from plain values, since `stet test --js` can't generate a Block.
test "any reply to any question can be examined" (
  host: Address,
  length: Length,
  other: Address,
  other_length: Length,
  listed: List<(Address, Prefix)>,
  given: Address,
  prefix: Prefix,
  is_inside: Bool,
  sides: Sides,
) {
  table = listed.map(route => Block(route.0, route.1))
  asks: List<Ask> = [
    :mask,
    :length,
    :first,
    :last,
    :neighbor(other),
    :two_masks(other, other_length),
    :route(other, table),
  ]
  replies: List<Reply> = [
    :address(given),
    :length(prefix),
    :inside(is_inside),
    :sides(sides),
    :route(Block(given, prefix)),
  ]
  for ask in asks {
    question = Question { host, length, ask }
    for reply in replies + table.map(route => Reply.route(route)) {
      expect (examine(question, reply) is none) == (reply == question.answer())
    }
  }
}
