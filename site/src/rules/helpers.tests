import ./address { Address }
import ./block { Block }

pub fn ip(text: Str) -> Address {
  address.parse(text) catch _ { panic("not an address") }
}

pub fn cidr(text: Str) -> Block {
  (first, prefix) = text.cut('/')
  Block(ip(first), prefix?.to_int() else panic("no prefix length"))
}
