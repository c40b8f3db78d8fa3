import ./address { Address }
import ./block { Block, Edge }
import ./question { Ask, Question }

pub fn ip(text: Str) -> Address {
  address.parse(text) catch _ { panic("not an address") }
}

pub fn cidr(text: Str) -> Block {
  (first, prefix) = text.cut('/')
  Block(ip(first), prefix?.to_int() else panic("no prefix length"))
}

// A question about a device, given as in "10.20.4.77/27".
pub fn about(device: Str, ask: Ask) -> Question {
  Question { host: ip(device.cut('/').0), length: cidr(device).prefix, ask }
}

pub fn two_masks(first: Str, second: Str) -> Question {
  about(first, :two_masks(ip(second.cut('/').0), cidr(second).prefix))
}

pub fn with_masks(asked: Question) -> Question { Question { ..asked, form: :masks } }

// A question about the first of these routes.
pub fn routing(destination: Str, routes: [Str]) -> Question {
  about(routes[0], :route(ip(destination), routes.map(route => cidr(route))))
}

// A question about the address at one edge of the device's block.
pub fn at_edge(device: Str, edge: Edge) -> Question {
  about(device, :neighbor(cidr(device).address_at(edge) else panic("there's no such address")))
}
