// The words of the questions, and of a request to retype.
import ../rules/address { Address, Flaw, OctetIndex }
import ../rules/block { Block }
import ../rules/question { Form, Kind, Length, Question }
import ../rules/round { Retype }
import ../rules/steps { Piece, Step }

pub table step_name(step: Step) -> Str {
  :read        => "Read the mask"
  :octet       => "Find the octet"
  :size        => "Block size"
  :mask        => "Mask value"
  :start       => "Lower edge"
  :end         => "Upper edge"
  :fill        => "Later octets"
  :specificity => "Longest match"
  :sides       => "Each side"
}

pub table ordinal(index: OctetIndex) -> Str {
  0 => "1st"
  1 => "2nd"
  2 => "3rd"
  3 => "4th"
}

pub table kind_name(kind: Kind) -> Str {
  :mask      => "Subnet mask"
  :length    => "Prefix length"
  :first     => "Network address"
  :last      => "Broadcast address"
  :neighbor  => "Same subnet"
  :two_masks => "Two masks"
  :route     => "Best route"
}

// In mask form, the length is hers to work out.
pub fn check_name(asked: Question) -> Text {
  name = if asked.tested_edge() is none { "Closing check" } else { "Edge check" }
  if asked.form is :masks { name } else { "{name}: /{asked.length}" }
}

pub fn title(asked: Question) -> Text {
  match asked.ask {
    :mask => "What is the mask for /{asked.length}?"
    :length => "What is the length of {block.mask(asked.length)}?"
    :first => "What is the first address of this device’s block?"
    :last => "What is the last address of this device’s block?"
    :neighbor(other) if could_be_device(other, asked.length) => "Do these two share a subnet?"
    :neighbor(_) => "Is the logged address in this device’s block?"
    :two_masks(_, _) => "Which of these sees the other as local?"
    :route(_, _) => "Which route matches most specifically?"
  }
}

pub fn device_text(address: Address, length: Length, form: Form) -> Text {
  "{address}{if form is :masks { " with " } else { "" }}{form.write(length)}"
}

// No device has a block's network or broadcast address, so those are shown as lines from a log.
pub fn could_be_device(address: Address, length: Length) -> Bool {
  Block(address, length).edge_of(address) is none
}

pub fn small_question(piece: Piece, asked: Question) -> Text {
  is_for_the_first = asked.ask is :two_masks(_, _) and piece.step() is not :sides
  "{if is_for_the_first { "For the first device: " } else { "" }}{piece_words(piece, asked)}"
}

// Each small question gives away the results of the other steps, so that it tests only its own.
fn piece_words(piece: Piece, asked: Question) -> Text {
  (length, cut) = (asked.length, steps.cut_octet(asked.length))
  (octet, value) = ("{ordinal(cut)} octet", asked.host.octet(cut))
  (size, start) = (steps.block_size(length), Piece.block_start.answer(asked))
  end = if asked.ask is :last { "last" } else { "first" }
  match piece {
    :leading_ones => "How many bits do the leading 255s of {block.mask(length)} make?"
    :next_ones => "In {block.mask(length)}, how many ones does the octet after the 255s have?"
    :full_octets => "How many whole octets do {length} network bits fill?"
    :cut_octet => "In which octet, from 1 to 4, do the host bits of a /{length} begin?"
    :host_bits => "How many host bits does a /{length} leave in the {octet}?"
    :block_size => "How many values of the {octet} does one /{length} block span?"
    :network_bits => "How many of a /{length}’s network bits fall in the {octet}?"
    :mask_octet => "What is the {octet} of a /{length} mask?"
    :whole_blocks => "How many whole blocks of {size} fit into {value}?"
    :block_start => "With blocks of {size}, at what value does the one that holds {value} start?"
    :next_start => "A block of {size} starts at {start}. What is the first number past its end?"
    :block_end => "What is the last value inside a block of {size} that starts at {start}?"
    :fill_bit => "In a block’s {end} address, is each host bit 0 or 1?"
    :fill_octet =>
      "In a /{length} block’s {end} address, what is each octet after the {ordinal(cut)}?"
    :matching_routes => "How many of these routes hold the address?"
    :longest_match => "Of the routes that hold the address, what is the longest prefix length?"
    :shared_bits => "How many leading bits do the two addresses share?"
    :local_views => "How many of the two see the other as local?"
  }
}

pub fn retype(reason: Retype) -> Text {
  match reason {
    :not_a_small_number => "This one takes a whole number from 0 to 256."
    :not_a_length => "A length is a whole number from 0 to 32, with or without its slash."
    :not_an_address(:empty) => "Type four numbers with dots between them."
    :not_an_address(:has_prefix) => "Give just the address, without the slash."
    :not_an_address(:octet_count(count)) =>
      "An address has four parts with dots between them, and this has {count}."
    :not_an_address(:bad_octet(index, flaw)) => "The {ordinal(index)} octet {flaw_words(flaw)}."
  }
}

table flaw_words(flaw: Flaw) -> Str {
  :missing      => "is missing"
  :not_digits   => "has something other than digits"
  :too_large    => "is over 255"
  :leading_zero => "has a leading zero"
}
