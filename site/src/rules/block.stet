// A block is all the addresses that have the same leading bits. The code works with masks, and the
// claims say what that means one bit at a time.
import json { Json }
import ./address { Address }

pub type Prefix = Int where 0 <= it <= 32

pub fn mask(prefix: Prefix) -> Address {
  claim every position in 0..32 { result.bit(position) == (position < prefix) }

  Address { bits: u32.wrap(u64(0xffffffff_00000000) >> prefix) }
}

// Reads a prefix length, with or without its slash.
pub fn parse_prefix(text: Str) -> Prefix? {
  spec digits = if text.starts_with("/") { text[1..] } else { text }
  claim every prefix: Prefix { (result == prefix) == (digits.parse_digits(10) == prefix) }

  Prefix.of(try (text.strip_prefix("/") else text).parse_digits(10))
}

pub type Block { pub readonly first: Address, pub readonly prefix: Prefix }
  claim @first.bits & mask(@prefix).bits == @first.bits

pub Block is Json

pub Block is Shown {
  fn text(self) -> LogLine { "{@first}/{@prefix}" }
}

// The block of this prefix length that the address is in.
pub fn Block.new(member: Address, prefix: Prefix) -> Block {
  claim result.prefix == prefix
  claim every position in 0..32 {
    result.first.bit(position) == (position < prefix and member.bit(position))
  }

  Block { first: Address { bits: member.bits & mask(prefix).bits }, prefix }
}

pub fn Block.last(self) -> Address {
  claim every position in 0..32 {
    result.bit(position) == (position >= @prefix or @first.bit(position))
  }

  Address { bits: @first.bits | ~mask(@prefix).bits }
}

pub fn Block.size(self) -> Int {
  claim result == Int(@last().bits) - @first.bits + 1

  1 << (32 - @prefix)
}

pub fn Block.holds(self, address: Address) -> Bool {
  claim result == (@first.shared_bits(address) >= @prefix)
  claim result == (@first.bits <= address.bits <= @last().bits)

  address.bits & mask(@prefix).bits == @first.bits
}

// The network bits in which the address differs from the block.
pub fn Block.clashes(self, address: Address) -> u32 {
  claim (result == 0) == @holds(address)

  (address.bits ^ @first.bits) & mask(@prefix).bits
}

// The four addresses at which an off-by-one shows: two just inside a block, and two just outside.
pub type Edge = before | first | last | after
pub Edge is Json

// Which address each edge is, as a number. That may be past either end of the address space.
pub spec fn edge_number(start: Int, size: Int, edge: Edge) -> Int {
  match edge {
    :before => start - 1
    :first => start
    :last => start + size - 1
    :after => start + size
  }
}

// This is none for an edge that is past either end of the address space.
pub fn Block.address_at(self, edge: Edge) -> Address? {
  spec number = edge_number(@first.bits, @size(), edge)
  claim if result is some(address) { address.bits == number } else { not (0 <= number < 1 << 32) }
  claim if result is some(address) { @holds(address) == (edge is :first | :last) }

  match edge {
    :before => Address { bits: try @first.bits.checked_sub(1) }
    :first => @first
    :last => @last()
    :after => Address { bits: try @last().bits.checked_add(1) }
  }
}

pub fn Block.edge_of(self, address: Address) -> Edge? {
  claim if result is some(edge) { @address_at(edge) == address }
  claim if result is none {
    every edge: Edge { address.bits != edge_number(@first.bits, @size(), edge) }
  }

  if @address_at(:before) == address { return :before }
  if @address_at(:first) == address { return :first }
  if @address_at(:last) == address { return :last }
  if @address_at(:after) == address { return :after }
  none
}
