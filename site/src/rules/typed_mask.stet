// Reads a mask that is typed in Explore, dotted or as a length.
import ./address { Malformed }
import ./block
import ./question { Form, Length }

// Why some text isn't a mask that Explore takes.
pub type Refusal = not_a_mask | malformed(Malformed) | has_gap | out_of_range

pub fn parse(text: Str) -> Length fails Refusal {
  claim never panics

  // The text is taken only as the length that it spells, or the one whose mask it spells.
  claim if succeeds {
    text == block.mask(result).dotted() or block.parse_prefix(text) == result
  }

  if not text.has('.') {
    prefix = block.parse_prefix(text) else fail Refusal.not_a_mask
    return Length.of(prefix) else fail Refusal.out_of_range
  }

  given = address.parse(text) catch problem { fail Refusal.malformed(problem) }
  leading_ones = (~given.bits).leading_zeros()
  if given != block.mask(leading_ones) { fail Refusal.has_gap }
  Length.of(leading_ones) else fail Refusal.out_of_range
}

pub proof fn every_mask_reads_back(length: Length, form: Form) {
  claim parse(form.write(length)) == length

  if form is :masks { dotted_mask_reads_back(length) } else { length_reads_back(length) }
}

proof fn dotted_mask_reads_back(length: Length) {
  claim parse(block.mask(length).dotted()) == length

  address.every_address_reads_back(block.mask(length))
  prove (~block.mask(length).bits).leading_zeros() == length
}

proof fn length_reads_back(length: Length) { claim parse("/{length}") == length }
