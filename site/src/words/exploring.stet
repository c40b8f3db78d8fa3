// The words of Explore: its buttons, its verdicts, and why a field can't be read.
import ../rules/address
import ../rules/block { Edge }
import ../rules/question { Sides }
import ../rules/typed_mask { Refusal }
import ./asking

pub table edge_name(edge: Edge) -> Str {
  :before => "Just before"
  :first  => "First"
  :last   => "Last"
  :after  => "Just after"
}

pub table sides_name(sides: Sides) -> Str {
  :both        => "Both see the other as local"
  :only_first  => "Only the first sees the other as local"
  :only_second => "Only the second sees the other as local"
  :neither     => "Neither sees the other as local"
}

pub fn address_problem(text: Str) -> Text? {
  _ = address.parse(text.trim()) catch problem { return asking.retype(:not_an_address(problem)) }
  none
}

pub fn mask_problem(text: Str) -> Text? {
  _ = typed_mask.parse(text.trim()) catch reason { return mask_refusal(reason) }
  none
}

fn mask_refusal(reason: Refusal) -> Text {
  match reason {
    :not_a_mask => "Type a dotted mask, or a length from /8 to /30."
    :malformed(:has_prefix) => "Give a dotted mask or a length, and not both."
    :malformed(:octet_count(count)) =>
      "A mask has four parts with dots between them, and this has {count}."
    :malformed(problem) => asking.retype(:not_an_address(problem))
    :has_gap => "This has a gap. A mask is an unbroken run of ones and then zeros."
    :out_of_range => "This is outside /8 to /30."
  }
}
