// Reads a mask that is typed on the Explore bench, dotted or as a length.
import ./address { Malformed }
import ./block
import ./question { Length }

// Why some text isn't a mask that the bench takes.
pub type Refusal = not_a_mask | malformed(Malformed) | has_gap | out_of_range

pub fn parse(text: Str) -> Length fails Refusal {
  claim never panics

  // The text is taken only as the length that it spells, or the one whose mask it spells.
  claim if succeeds {
    text == block.mask(result).dotted() or block.parse_prefix(text) == result
  }

  if not text.has('.') {
    prefix = block.parse_prefix(text) else fail Refusal.not_a_mask
    return Length.of(prefix) else fail Refusal.out_of_range
  }

  given = address.parse(text) catch problem { fail Refusal.malformed(problem) }
  leading_ones = (~given.bits).leading_zeros()
  if given != block.mask(leading_ones) { fail Refusal.has_gap }
  Length.of(leading_ones) else fail Refusal.out_of_range
}
