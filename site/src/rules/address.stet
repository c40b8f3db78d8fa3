// IPv4 addresses, and how they are written and read.
import json { Json }

pub data Address is Json { bits: u32 }

// Octets are counted from the left, starting at 0.
pub type OctetIndex = Int where 0 <= it <= 3

// Why some text isn't an address.
pub type Malformed =
  | empty
  | has_prefix
  | octet_count(Int)
  | bad_octet(index: OctetIndex, flaw: Flaw)

pub type Flaw = missing | not_digits | too_large | leading_zero

pub fn Address.new(a: u8, b: u8, c: u8, d: u8) -> Address {
  claim (result.octet(0), result.octet(1), result.octet(2), result.octet(3)) == (a, b, c, d)
  claim result.dotted() == "{a}.{b}.{c}.{d}"

  Address { bits: (u32(a) << 24) | (u32(b) << 16) | (u32(c) << 8) | d }
}

pub fn Address.octet(self, index: OctetIndex) -> u8 { u8.wrap(@bits >> (24 - 8 * index)) }

// Bits are counted from the left too, as a prefix length counts them.
pub fn Address.bit(self, position: Int) -> Bool {
  require 0 <= position < 32

  (@bits >> (31 - position)) & 1 == 1
}

// How many leading bits the two addresses have in common.
pub fn Address.shared_bits(self, other: Address) -> Int {
  claim 0 <= result <= 32
  claim every position in 0..32 {
    if position < result { @bit(position) == other.bit(position) }
  }

  claim if result < 32 { @bit(result) != other.bit(result) }

  (@bits ^ other.bits).leading_zeros()
}

// The same text as "{address}" gives, in a form that claims can reason about.
pub fn Address.dotted(self) -> Text { "{@octet(0)}.{@octet(1)}.{@octet(2)}.{@octet(3)}" }

pub Address is Shown {
  fn text(self) -> LogLine { "{@octet(0)}.{@octet(1)}.{@octet(2)}.{@octet(3)}" }
}

pub fn parse(text: Str) -> Address fails Malformed {
  // Nothing is guessed at: the only text that reads as an address is that address written out.
  claim if succeeds { text == result.dotted() }

  if text.is_empty() { fail Malformed.empty }
  if text.has('/') { fail Malformed.has_prefix }
  parts = text.split('.').list()
  [a, b, c, d] = parts else fail Malformed.octet_count(parts.size)
  prove text == "{a}.{b}.{c}.{d}"
  Address(parse_octet(a, 0), parse_octet(b, 1), parse_octet(c, 2), parse_octet(d, 3))
}

fn parse_octet(text: Str, index: OctetIndex) -> u8 fails Malformed {
  claim if succeeds { text == "{result}" }
  claim every written: u8 {
    if text == "{written}" { succeeds and result == written }
  }

  if text.is_empty() { fail Malformed.bad_octet(index, :missing) }
  if not text.bytes.all(byte => byte.is_digit()) { fail Malformed.bad_octet(index, :not_digits) }
  number = text.to_int() else fail Malformed.bad_octet(index, :too_large)
  octet = u8.of(number) else fail Malformed.bad_octet(index, :too_large)

  // Some tools read 010 as eight and others as ten, so it's safer to ask again.
  if text != "{octet}" { fail Malformed.bad_octet(index, :leading_zero) }
  octet
}

pub proof fn every_address_reads_back(address: Address) {
  claim parse(address.dotted()) == address

  (a, b, c, d) = (address.octet(0), address.octet(1), address.octet(2), address.octet(3))

  // Keeping the bits apart from the text makes for a much shorter search.
  prove Address(a, b, c, d) == address
  four_octets_are_read(a, b, c, d)
}

proof fn four_octets_are_read(a: u8, b: u8, c: u8, d: u8) {
  claim parse("{a}.{b}.{c}.{d}") == Address(a, b, c, d)

  // Digits are neither slashes nor dots, so the text splits back into the same four parts.
  prove not "{a}.{b}.{c}.{d}".has('/')
  prove "{a}.{b}.{c}.{d}".parts('.') == ["{a}", "{b}", "{c}", "{d}"]
}
