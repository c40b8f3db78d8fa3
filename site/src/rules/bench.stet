// What "Open in Explore" puts on the bench.
import ./address { Address }
import ./question { Question, Reply }

// The text of Explore's four fields.
pub data Setup { device: Text, mask: Text, other: Text, other_mask: Text }

// `reply` is her answer to the whole question, if she has given it.
pub fn setup_for(asked: Question, reply: Reply?) -> Setup? {
  if asked.ask is :route(_, _) { return none }
  Setup {
    device: asked.host.dotted(),
    mask: asked.form.write(asked.length),
    other: other_address(asked, reply).dotted(),
    other_mask: match asked.ask {
      :two_masks(_, length) if length != asked.length => asked.form.write(length)
      else => ""
    },
  }
}

fn other_address(asked: Question, reply: Reply?) -> Address {
  match asked.ask {
    :neighbor(other) | :two_masks(other, _) => other
    :first | :last if reply is some(:address(typed)) and reply != asked.answer() => typed
    else => asked.host
  }
}
