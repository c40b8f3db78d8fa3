import ./address { Address }
import ./block { Block }

// Every routing table ends with this route, which holds every address.
pub const default_route = Block(Address(0, 0, 0, 0), 0)

pub fn most_specific(routes: [Block], destination: Address) -> Block {
  claim routes.has(result) or result == default_route
  claim result.holds(destination)
  claim every route in routes {
    if route.holds(destination) { route.prefix <= result.prefix }
  }

  routes.filter(route => route.holds(destination)).max_by(route => route.prefix) else default_route
}
