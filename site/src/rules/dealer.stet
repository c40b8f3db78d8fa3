// Makes up questions, with addresses from the private ranges that a hospital would use.
import random { Rng }
import ./address { Address }
import ./block { Block, Edge }
import ./question { Ask, Form, Kind, Length, Question, Sides }
import ./routes

const rival_routes = 3

// How many bits apart two devices' masks can be.
const widest_gap = 8

pub fn deal(kind: Kind, length: Length, edit rng: Rng, form: Form = :lengths) -> Question {
  claim never panics
  claim result.kind() == kind and result.length == length and result.form == form
  claim if kind is :two_masks { is_plausible_pair(result) }

  host = any_host(length, edit rng)
  ask: Ask = match kind {
    :mask => :mask
    :length => :length
    :first => :first
    :last => :last
    :neighbor => :neighbor(nearby_host(host, length, edit rng))
    :two_masks => return deal_two_masks(length, form, edit rng)
    :route => routing(Block(host, length), nearby_host(host, length, edit rng), edit rng)
  }

  Question { host, length, ask, form }
}

// A question in which a step can be tried unaided. At worst, about one in four will do.
pub fn deal_fair_trial(
  kind: Kind,
  length: Length,
  edit rng: Rng,
  form: Form = :lengths,
) -> Question {
  proved require kind is not :neighbor
  claim never panics
  claim result.kind() == kind and result.length == length and result.form == form
  claim result.is_fair_trial()
  claim if kind is :two_masks { is_plausible_pair(result) }

  loop {
    asked = deal(kind, length, edit rng, form: form)
    if asked.is_fair_trial() { return asked }
  }
}

pub fn deal_closing(length: Length, edit rng: Rng, form: Form = :lengths) -> Question {
  claim never panics
  claim result.length == length and result.form == form and result.is_fair_boundary()

  deal_fair_trial(if rng.chance(0.5) { :first } else { :last }, length, edit rng, form: form)
}

// A question about the address that is just inside or just outside a block, at this edge.
pub fn deal_at_edge(edge: Edge, length: Length, edit rng: Rng, form: Form = :lengths) -> Question {
  claim never panics
  claim result.length == length and result.tested_edge() == edge
  claim result.form == if result.ask is :route(_, _) { Form.lengths } else { form }

  // She can't be right without knowing which side of the edge the address is on.
  spec is_inside = edge is :first | :last
  claim if result.ask is :route(_, table) {
    table.has(result.block()) and (result.answer() == :route(result.block())) == is_inside
  } else {
    result.answer() == :inside(is_inside)
  }

  host = any_host(length, edit rng)
  own = Block(host, length)
  proof a_block_stays_inland(host, length, 10)
  probe = address_at(own, edge)
  if rng.chance(0.3) {
    return Question { host, length, ask: routing(own, probe, edit rng) }
  }

  Question { host, length, ask: :neighbor(probe), form }
}

// The answer is picked first, so that each is as likely, and then pairs are tried until one has it.
fn deal_two_masks(length: Length, form: Form, edit rng: Rng) -> Question {
  claim result.length == length and result.form == form and is_plausible_pair(result)

  wanted: Sides = if rng.chance(0.5) {
    if rng.chance(0.5) { :both } else { :neither }
  } else {
    if rng.below(12) < first_in_twelve(length) { :only_first } else { :only_second }
  }

  loop {
    gap = 1 + rng.below(widest_gap)
    other_length =
      Length.of(if rng.chance(0.5) { length + gap } else { length - gap }) else continue
    host = any_host(min(length, other_length), edit rng)
    other = nearby_host(host, if rng.chance(0.5) { length } else { other_length }, edit rng)
    blocks = [Block(host, length), Block(other, other_length)]
    if other == host or blocks.any(own => is_end(host, own) or is_end(other, own)) { continue }
    asked = Question { host, length, ask: :two_masks(other, other_length), form }
    if asked.answer() == :sides(wanted) { return asked }
  }
}

// How often it's the first device, where just one sees the other. That one has the shorter mask, so
// a /8 always is and a /30 never is. The six lengths beside each make up for that over a range.
table first_in_twelve(length: Length) -> Int {
  8       => 12
  9..=14  => 5
  24..=29 => 7
  30      => 0
  else    => 6
}

fn is_end(address: Address, own: Block) -> Bool { address == own.first or address == own.last() }

// Two devices whose masks are one to eight bits apart, and neither of which is at an end of either
// block.
spec fn is_plausible_pair(asked: Question) -> Bool {
  :two_masks(other, other_length) = asked.ask else return false
  (first, second) = (Block(asked.host, asked.length), Block(other, other_length))
  ends = [first.first, first.last(), second.first, second.last()]
  1 <= (other_length - asked.length).abs() <= 8
    and other != asked.host
    and not ends.has(asked.host)
    and not ends.has(other)
}

fn routing(own: Block, destination: Address, edit rng: Rng) -> Ask {
  proved require is_inland(destination, 9)

  // No rival outranks the question's own block, so the answer turns on judging that block.
  claim result is :route(asked, table)
    and asked == destination
    and table.has(own)
    and every route in table {
      route == own
        or route == routes.default_route
        or route.prefix < own.prefix
        or not route.holds(destination)
    }

  var listed: List<Block> = [own]
  for length in rng.sample(lengths_around(own.prefix), rival_routes) {
    if length < own.prefix and rng.chance(0.7) {
      listed.push(Block(destination, length))
    } else {
      listed.push(near_miss(destination, length))
    }
  }

  listed.sort_by(route => (route.first.bits, route.prefix))
  :route(destination, listed + [routes.default_route])
}

fn lengths_around(length: Int) -> List<Length> {
  [-5, -4, -3, -2, -1, 1, 2, 3].filter_map(offset => Length.of(length + offset))
}

// The block of this length that comes closest to the address without holding it.
fn near_miss(address: Address, length: Length) -> Block {
  proved require is_inland(address, 9)
  claim not result.holds(address)

  around = Block(address, length)
  proof a_block_stays_inland(address, length, 9)
  is_in_upper_half = address.bit(length)
  Block(address_at(around, if is_in_upper_half { :after } else { :before }), length)
}

fn any_host(length: Length, edit rng: Rng) -> Address {
  claim is_inland(result, 10)

  site = match rng.below(5) {
    0 if length >= 20 => Block(Address(192, 168, 0, 0), 16)
    1 if length >= 16 => Block(Address(172, 16, 0, 0), 12)
    else => Block(Address(10, 0, 0, 0), 8)
  }

  member = host_in(site, edit rng)
  proof a_block_stays_inland(member, length, 10)
  host_in(Block(member, length), edit rng)
}

// Another device, which is as likely to be in the host's block as to be in one next door.
fn nearby_host(host: Address, length: Length, edit rng: Rng) -> Address {
  proved require is_inland(host, 10)
  claim is_inland(result, 9)

  own = Block(host, length)
  proof a_block_stays_inland(host, length, 10)
  if rng.chance(0.5) {
    next_door = address_at(own, if rng.chance(0.5) { :before } else { :after })
    proof a_block_stays_inland(next_door, length, 9)
    return host_in(Block(next_door, length), edit rng)
  }

  // Two devices can't have one address, so a repeat has all of its host bits flipped.
  other = host_in(own, edit rng)
  if other == host { Address { bits: host.bits ^ ~block.mask(length).bits } } else { other }
}

// A device can have any address in a block except the first and the last.
fn host_in(subnet: Block, edit rng: Rng) -> Address {
  claim subnet.first.bits < result.bits < subnet.last().bits

  Address { bits: u32(Int(subnet.first.bits) + 1 + rng.below(subnet.size() - 2)) }
}

fn address_at(subnet: Block, edge: Edge) -> Address {
  subnet.address_at(edge)
    else panic("the private ranges are far from the ends of the address space")
}

// The address is at least this many /8 blocks away from both ends of the address space.
spec fn is_inland(address: Address, margin: Int) -> Bool {
  margin * 0x1000000 <= address.bits < (256 - margin) * 0x1000000
}

proof fn a_block_stays_inland(member: Address, length: Length, margin: u8) {
  require is_inland(member, margin)

  spec whole = Block(member, length)
  claim is_inland(whole.first, margin) and is_inland(whole.last(), margin)
}
