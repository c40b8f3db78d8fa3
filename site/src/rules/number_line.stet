// Lays out a block between its two neighbors. Positions are percentages of the line's width.
import ./address { Address }
import ./block { Block }

// The gap keeps an address that is just inside a block visibly apart from one just outside it.
const block_width = 32.0
const gap = 2.0

pub fn blocks_around(middle: Block) -> List<Block> {
  members = [middle.address_at(:before), middle.address_at(:first), middle.address_at(:after)]
  members.filter_map(member => Block(try member, middle.prefix))
}

// Where the middle of an address is, or none if it's off the line.
pub fn position(middle: Block, address: Address) -> F64? {
  center = left_of(middle, address) + address_width(middle) / 2.0
  if 0.0 <= center <= 100.0 { center } else { none }
}

// Where a block of any size begins and ends, cut off at the ends of the line.
pub fn extent(middle: Block, drawn: Block) -> (F64, F64) {
  right = left_of(middle, drawn.last()) + address_width(middle)
  (left_of(middle, drawn.first).clamp(0.0, 100.0), right.clamp(0.0, 100.0))
}

// An address without the leading octets that are the same all along the line.
pub fn short_name(middle: Block, address: Address) -> Text {
  blocks = blocks_around(middle)
  same_octets = min(blocks[0].first.shared_bits(blocks[blocks.size - 1].last()) / 8, 3)
  var name = ""
  for index in same_octets..4 {
    name += "{if index == 0 { "" } else { "." }}{address.octet(index)}"
  }

  name
}

fn left_of(middle: Block, address: Address) -> F64 {
  offset = Int(address.bits) - middle.first.bits
  slot = offset.floor_div(middle.size()) + 1
  F64(slot) * (block_width + gap) + F64(offset.floor_mod(middle.size())) * address_width(middle)
}

fn address_width(middle: Block) -> F64 { block_width / F64(middle.size()) }
