// What "Open in Explore" puts in Explore's fields.
import ./address { Address }
import ./block
import ./question { Form, Length, Question, Reply }
import ./typed_mask

// The text of Explore's four fields.
pub data Setup { device: Text, mask: Text, other: Text, other_mask: Text }

// `reply` is her answer to the whole question, if she has given it.
pub fn setup_for(asked: Question, reply: Reply?) -> Setup? {
  claim never panics
  claim (result is none) == (asked.ask is :route(_, _))

  // Device and First mask are the first device's.
  claim if result is some(setup) {
    setup.device == asked.host.dotted() and is_written(setup.mask, asked.length, asked.form)
  }

  // Other address is the question's second address, or her missed boundary, or the device's own.
  claim if result is some(setup) {
    if asked.ask is :neighbor(other) | :two_masks(other, _) {
      setup.other == other.dotted()
    } else if asked.ask is :first | :last and reply is some(:address(typed)) {
      setup.other == if asked.answer() == :address(typed) { setup.device } else { typed.dotted() }
    } else {
      setup.other == setup.device
    }
  }

  // Second mask is blank unless the second device's differs.
  claim if result is some(setup) {
    if asked.ask is :two_masks(_, length) and length != asked.length {
      is_written(setup.other_mask, length, asked.form)
    } else {
      setup.other_mask == ""
    }
  }

  if asked.ask is :route(_, _) { return none }
  Setup {
    device: asked.host.dotted(),
    mask: asked.form.write(asked.length),
    other: other_address(asked, reply).dotted(),
    other_mask: match asked.ask {
      :two_masks(_, length) if length != asked.length => asked.form.write(length)
      else => ""
    },
  }
}

fn other_address(asked: Question, reply: Reply?) -> Address {
  match asked.ask {
    :neighbor(other) | :two_masks(other, _) => other
    :first | :last if reply is some(:address(typed)) and reply != asked.answer() => typed
    else => asked.host
  }
}

spec fn is_written(text: Str, length: Length, form: Form) -> Bool {
  if form is :masks { text == block.mask(length).dotted() } else { text == "/{length}" }
}

// She is never met by a refusal, or by another block than the one that puzzled her.
pub proof fn the_fields_read_back(asked: Question, reply: Reply?) {
  claim if setup_for(asked, reply) is some(setup) {
    address.parse(setup.device) == asked.host
      and typed_mask.parse(setup.mask) == asked.length
      and address.parse(setup.other) succeeds
      and (setup.other_mask == "" or typed_mask.parse(setup.other_mask) succeeds)
  }

  // Each field is an address or a mask written out, and any of those reads back.
  address.every_address_reads_back(asked.host)
  address.every_address_reads_back(other_address(asked, reply))
  typed_mask.every_mask_reads_back(asked.length, asked.form)
  if asked.ask is :two_masks(_, length) { typed_mask.every_mask_reads_back(length, asked.form) }
}
