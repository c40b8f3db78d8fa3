// A question holds no answer. That is worked out from its bits whenever it's needed.
import json { Json }
import ./address { Address }
import ./block { Block, Edge, Prefix }
import ./routes

// The prefix lengths that the drill asks about.
pub type Length = Int where 8 <= it <= 30

pub const all_lengths: List<Length> =
  List.filled_by(33, prefix => prefix).filter_map(prefix => Length.of(prefix))

pub type Kind = mask | length | first | last | neighbor | two_masks | route

// In mask form, the mask question is reversed, and asks for the length.
pub type Ask =
  | mask
  | length
  | first
  | last
  | neighbor(other: Address)
  | two_masks(other: Address, other_length: Length)
  | route(destination: Address, routes: List<Block>)

// Whether a device shows /27 or 255.255.255.224.
pub type Form = lengths | masks

// Every question is dealt for one block, which is the one that `host` is in.
pub data Question is Json { host: Address, length: Length, ask: Ask, form: Form = :lengths }

// Which of two devices see the other as local.
pub table Sides | first_sees: Bool | second_sees: Bool {
  both          | true             | true
  only_first    | true             | false
  only_second   | false            | true
  neither       | false            | false
}

pub table sides_of(first_sees: Bool, second_sees: Bool) -> Sides {
  true  | true  => :both
  true  | false => :only_first
  false | true  => :only_second
  false | false => :neither
}

pub fn Sides.is_one_sided(self) -> Bool { @first_sees != @second_sees }

pub type Reply = address(Address) | length(Prefix) | inside(Bool) | sides(Sides) | route(Block)
pub Reply is Json

pub fn Form.write(self, length: Length) -> Text {
  if self is :masks { block.mask(length).dotted() } else { "/{length}" }
}

pub fn Question.block(self) -> Block { Block(@host, @length) }

pub fn Question.kind(self) -> Kind {
  claim (result is :neighbor) == (@ask is :neighbor(_))

  match @ask {
    :mask => :mask
    :length => :length
    :first => :first
    :last => :last
    :neighbor(_) => :neighbor
    :two_masks(_, _) => :two_masks
    :route(_, _) => :route
  }
}

// The replies that she picks from, in the order in which they're shown.
pub fn Question.choices(self) -> List<Reply> {
  match @ask {
    :mask | :length | :first | :last => []
    :neighbor(_) => [:inside(true), :inside(false)]
    :two_masks(_, _) => Sides.all.map(sides => Reply.sides(sides))
    :route(_, table) => table.map(route => Reply.route(route))
  }
}

pub fn Question.is_typed(self) -> Bool { @choices().is_empty() }

pub fn Question.answer(self) -> Reply {
  // A mask has a one for each network bit, and then zeros.
  claim if @ask is :mask {
    result is :address(mask)
      and every position in 0..32 { mask.bit(position) == (position < @length) }
  }

  // A length counts the ones of the mask that is shown.
  claim if @ask is :length {
    result is :length(ones)
      and every position in 0..32 { block.mask(@length).bit(position) == (position < ones) }
  }

  // Both ends keep the device's network bits. The host bits are zeros at first, and ones at last.
  claim if @ask is :first | :last {
    result is :address(end) and every position in 0..32 {
      end.bit(position) == if position < @length { @host.bit(position) } else { @ask is :last }
    }
  }

  // Two devices share a subnet exactly when they have that many leading bits in common.
  claim if @ask is :neighbor(other) { result == :inside(@host.shared_bits(other) >= @length) }

  // Each device sees the other as local exactly when they have as many in common as its own mask.
  claim if @ask is :two_masks(other, other_length) {
    result is :sides(seen)
      and (seen is :both | :only_first) == (@host.shared_bits(other) >= @length)
      and (seen is :both | :only_second) == (@host.shared_bits(other) >= other_length)
  }

  // The best route matches in all of its network bits, and no listed route that does so is longer.
  claim if @ask is :route(destination, table) {
    result is :route(best)
      and (table.has(best) or best.prefix == 0)
      and best.first.shared_bits(destination) >= best.prefix
      and every route in table {
        route.first.shared_bits(destination) < route.prefix or route.prefix <= best.prefix
      }
  }

  match @ask {
    :mask => :address(block.mask(@length))
    :length => :length(@length)
    :first => :address(@block().first)
    :last => :address(@block().last())
    :neighbor(other) => :inside(@block().holds(other))
    :two_masks(other, other_length) =>
      :sides(sides_of(@block().holds(other), Block(other, other_length).holds(@host)))
    :route(destination, table) => :route(routes.most_specific(table, destination))
  }
}

// A trial is fair if it's hard to be right by a wrong method. A block often shares an end with one
// of another size, and where few routes match, the first or the broadest of them is often the best.
pub fn Question.is_fair_trial(self) -> Bool {
  match @ask {
    :mask | :length => true
    :first | :last => @answer() is :address(end)
      and end.octet(3) != @host.octet(3)
      and all_lengths.all(
        used => used == @length or Question { ..self, length: used }.answer() != @answer()
      )
    :neighbor(_) => false
    :two_masks(_, _) => @answer() is :sides(seen) and seen.is_one_sided()
    // No route but the default is broader than a /8.
    :route(destination, table) => table.count(route => route.holds(destination))
      >= if @length == 8 { 2 } else { 3 }
  }
}

// Whether a clean round of this question passes a length's closing check.
pub fn Question.is_fair_boundary(self) -> Bool {
  // She has to type a boundary that no other length gives, and can't copy the device's last octet.
  spec needs_its_length = every used in 8..=30 {
    used == @length or Question { ..self, length: used }.answer() != @answer()
  }

  spec is_worked_out = @answer() is :address(end) and end.octet(3) != @host.octet(3)
  claim result == (@ask is :first | :last and needs_its_length and is_worked_out)

  @ask is :first | :last and @is_fair_trial()
}

// The address that has to be placed inside or outside the block, if there is one.
pub fn Question.probe(self) -> Address? {
  match @ask {
    :neighbor(address) | :route(address, _) => address
    else => none
  }
}

pub fn Question.tested_edge(self) -> Edge? {
  // A question tests an edge exactly when it asks where that very address belongs.
  claim every edge: Edge { (result == edge) == @asks_about(edge) }

  @block().edge_of(try @probe())
}

// This finds the block by plain arithmetic, and shares nothing with the code's masks.
pub spec fn Question.asks_about(self, edge: Edge) -> Bool {
  size = 1 << (32 - @length)
  start = @host.bits - @host.bits % size
  @ask is :neighbor(asked) | :route(asked, _) and asked.bits == block.edge_number(start, size, edge)
}

// Whatever the other device's mask is changed to, a device goes on seeing what it saw.
pub proof fn a_view_ignores_the_other_mask(asked: Question, changed: Length) {
  claim if asked.ask is :two_masks(other, _) and asked.answer() is :sides(seen) {
    Question { ..asked, ask: :two_masks(other, changed) }.answer() is :sides(second_changed)
      and second_changed.first_sees == seen.first_sees
      and Question { ..asked, length: changed }.answer() is :sides(first_changed)
      and first_changed.second_sees == seen.second_sees
  }
}
