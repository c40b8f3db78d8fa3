// The words that explain an answer, and what was wrong with a miss.
import ../rules/address { Address }
import ../rules/block { Block }
import ../rules/diagnosis { Miss, Slip }
import ../rules/question { Length, Question, Reply }
import ../rules/steps { Piece }
import ./asking { ordinal }

pub fn slip_name(slip: Slip) -> Str {
  match slip {
    :miscounted(_) => "Misread mask"
    :counted_zeros => "Counted the zeros"
    :wrong_size(_) => "Wrong block size"
    :wrong_octet(_) => "Wrong octet"
    :off_by_one(_) => "Off by one"
    :other_end(_) => "Wrong end"
    :wrong_block => "Wrong block"
    :unfilled => "Unfinished octets"
    :wildcard => "Inverted mask"
    :not_a_mask => "Gap in the mask"
    :too_broad => "Route too broad"
    :others_mask => "The other’s mask"
    :miscopied => "Miscopied octet"
    :unclear => "No familiar pattern"
  }
}

// A choice says much less about its cause than a typed answer does.
pub fn headline(slip: Slip, reply: Reply) -> Text {
  is_a_guess = reply is not :address(_) | :length(_) and slip is not :unclear | :too_broad
  "Not quite: {if is_a_guess { "probably " } else { "" }}{slip_name(slip).lower_ascii()}"
}

pub fn slip_detail(miss: Miss, reply: Reply) -> Text {
  (prefix, first, last) = (miss.block.prefix, miss.block.first, miss.block.last())
  octet = octet_of(prefix)
  match miss.slip {
    :miscounted(used) => "A /{used} would have the mask {block.mask(used)}."
    :counted_zeros =>
      "You counted the mask’s {32 - prefix} zeros. Its length is the number of ones."
    :wrong_size(used) if reply is :route(_) => "That route would match as a /{used}, with {addresses(used)}. A /{prefix} has {addresses(prefix)}."
    :wrong_size(used) =>
      "That fits a /{used} block, which has {addresses(used)}. A /{prefix} has {addresses(prefix)}."
    :wrong_octet(used) => "That fits a /{used} block, which is worked in the {octet_of(used)}. A /{prefix} is worked in the {octet}."
    :off_by_one(:first) => "The /{prefix} block starts exactly at {first}, where every host bit is 0. That address is inside it, and the one before isn’t."
    :off_by_one(:last) => "The /{prefix} block ends exactly at {last}, where every host bit is 1. That address is inside it, and the one after isn’t."
    :other_end(:first) => "That’s the block’s last address. In its first, every host bit is 0."
    :other_end(:last) => "That’s the block’s first address. In its last, every host bit is 1."
    :wrong_block => "That’s an edge of a /{prefix} block, but not of the one that holds the device."
    :unfilled => "The {octet} is right. All that comes after it is host bits. In a block’s first address, every host bit is 0, and in its last, every host bit is 1."
    :wildcard =>
      "That’s the wildcard mask, with every bit flipped. A subnet mask has its ones on the left."
    :not_a_mask =>
      "A mask is an unbroken run of ones and then zeros, but yours has a one after a zero."
    :too_broad =>
      "That route does hold the address, but {miss.block} holds it with a longer prefix."
    :others_mask => "It goes by its own /{prefix} alone, and knows nothing of the other’s mask."
    :miscopied =>
      "Your arithmetic is right. Everything before the {octet} should be copied as it is."
    :unclear => "This doesn’t look like a slip in any one step, so none is broken out. A walk-through on the next question may find it."
  }
}

// The four choices about two masks are gone by the time of the verdict, so it names them.
pub fn named_choices(asked: Question, reply: Reply) -> Text? {
  if asked.ask is not :two_masks(_, _) { return none }
  right = reply_text(asked.answer())
  if reply == asked.answer() { return "The answer is “{right}”." }
  "You chose “{reply_text(reply)}”, but the answer is “{right}”."
}

pub fn misjudged_device(miss: Miss, asked: Question) -> Text? {
  if asked.ask is not :two_masks(_, _) { return none }
  "Look again at the {if miss.block == asked.block() { "first" } else { "second" }} device."
}

fn addresses(prefix: Int) -> Text { Int(1 << (32 - prefix)).with_noun("address", "addresses") }

fn octet_of(prefix: Int) -> Text { "{ordinal(min(prefix / 8, 3))} octet" }

// The rest of a verdict speaks of lengths, which a question in mask form didn't show.
pub fn mask_reading(asked: Question) -> Text? {
  if asked.form is :lengths or asked.ask is :length { return none }
  lengths: List<Length> = if asked.ask is :two_masks(_, other) {
    [asked.length, other]
  } else {
    [asked.length]
  }

  lengths.map(length => "{block.mask(length)} is /{length}").join(", and ") + "."
}

// Why the right answer is right.
pub fn reason(asked: Question) -> Text {
  (own, length) = (asked.block(), asked.length)
  match asked.ask {
    :mask => "{length} ones and then {32 - length} zeros make {reply_text(asked.answer())}."
    :length =>
      "{block.mask(length)} has {length} ones and then {32 - length} zeros, so it’s /{length}."
    :first | :last => "The block runs from {own.first} to {own.last()}."
    :neighbor(other) => {
      shared = asked.host.shared_bits(other).with_noun("leading bit", "leading bits")
      if own.holds(other) {
        "They share {shared}, which is enough to be in one /{length}."
      } else {
        "They share {shared}, but would need {length} to be in one /{length}."
      }
    }
    :two_masks(other, other_length) => {
      shared = asked.host.shared_bits(other).with_noun("leading bit", "leading bits")
      "They share {shared}. To see the other as local, the first needs {length} and the second {other_length}."
    }
    :route(_, _) =>
      "Of the routes that hold the address, {reply_text(asked.answer())} has the longest prefix."
  }
}

// What a device, whose block is `own`, would do with a packet for the other.
pub fn sending(device: Str, own: Block, other: Address) -> Text {
  (way, side) = if own.holds(other) {
    ("directly", "inside")
  } else {
    ("to its gateway", "outside")
  }

  "The {device.lower_ascii()} would send {way}: {other} is {side} {own}."
}

pub fn reply_text(reply: Reply) -> Text {
  match reply {
    :address(address) => "{address}"
    :length(length) => "/{length}"
    :inside(is_inside) => if is_inside { "Yes" } else { "No" }
    :sides(:both) => "Both"
    :sides(:only_first) => "Only the first"
    :sides(:only_second) => "Only the second"
    :sides(:neither) => "Neither"
    :route(route) => "{route}"
  }
}

// How a small question is worked.
pub fn working(piece: Piece, asked: Question) -> Text {
  (length, right) = (asked.length, piece.answer(asked))
  (full, extra) = (Piece.full_octets.answer(asked), Piece.network_bits.answer(asked))
  (size, start) = (Piece.block_size.answer(asked), Piece.block_start.answer(asked))
  match piece {
    :leading_ones => "Each 255 is 8 ones, and {full} × 8 = {right}."
    :next_ones => {
      octet = u8(Piece.mask_octet.answer(asked))
      "{octet} is {octet.to_radix(2, width: 8)} in binary, which has {right.with_noun("one", "ones")}."
    }
    :full_octets | :network_bits => "An octet has 8 bits, and {length} = {full} × 8 + {extra}."
    :cut_octet => "{length} = {full} × 8 + {extra}, so the host bits begin in octet {right}."
    :host_bits => "The network takes {extra} of this octet’s 8 bits, which leaves {right}."
    :block_size => "Each host bit doubles it. This octet has {8 - extra}, which gives {right}."
    :mask_octet => "Take the block size from 256: 256 − {size} = {right}."
    :whole_blocks | :block_start =>
      "{start / size} × {size} = {start}, and {start + size} would be too far."
    :next_start => "{start} + {size} = {right}."
    :block_end => "The start counts as one of the {size}, so {start} + {size} − 1 = {right}."
    :fill_bit => "Host bits count up from all zeros in the first address to all ones in the last."
    :fill_octet => "Those octets are all host bits. Eight zeros make 0, and eight ones make 255."
    :matching_routes => "Count each route whose block holds the address, and the default route too."
    :longest_match => "Rule out the routes that don’t hold the address, and then take the longest."
    :shared_bits => "Count 8 for each octet that matches, and go on to the first bit that differs: {right / 8} × 8 + {right % 8} = {right}."
    :local_views => "A device sees the other as local if its own length is at most the {Piece.shared_bits.answer(asked)} bits that they share."
  }
}
