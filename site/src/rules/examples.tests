// Questions, rounds and learners for any test to start from.
import ./address { Address }
import ./block { Block, Edge }
import ./drill { Drill }
import ./learner { Learner }
import ./question { Ask, Question, Reply }
import ./round { Round }

pub fn ip(text: Str) -> Address {
  address.parse(text) catch _ { panic("not an address") }
}

pub fn cidr(text: Str) -> Block {
  (first, prefix) = text.cut('/')
  Block(ip(first), prefix?.to_int() else panic("no prefix length"))
}

// A question about a device, given as in "10.20.4.77/27".
pub fn about(device: Str, ask: Ask) -> Question {
  Question { host: ip(device.cut('/').0), length: cidr(device).prefix, ask }
}

pub fn two_masks(first: Str, second: Str) -> Question {
  about(first, :two_masks(ip(second.cut('/').0), cidr(second).prefix))
}

pub fn with_masks(asked: Question) -> Question { Question { ..asked, form: :masks } }

// A question about the first of these routes.
pub fn routing(destination: Str, routes: [Str]) -> Question {
  about(routes[0], :route(ip(destination), routes.map(route => cidr(route))))
}

// A question about the address at one edge of the device's block.
pub fn at_edge(device: Str, edge: Edge) -> Question {
  about(device, :neighbor(cidr(device).address_at(edge) else panic("there's no such address")))
}

// A round with no small questions, in which she gave this reply.
pub fn finished_round(asked: Question, reply: Reply) -> Round {
  var played = Round(asked, [])
  _ = played.accept(:whole(reply))
  played
}

pub fn record(edit known: Learner, asked: Question, reply: Reply) {
  known.record_round(finished_round(asked, reply))
}

pub fn get_right(edit known: Learner, asked: Question) { record(edit known, asked, asked.answer()) }

// Someone who gave `miss` as the last address of 10.20.4.77/27, and has since settled these edges.
// The default fits no slip, so it breaks out no step.
pub fn after_settling(edges: [Edge], miss: Str = "1.2.3.4") -> Learner {
  device = "10.20.4.77/27"
  var known = Learner()
  record(edit known, about(device, :last), :address(ip(miss)))
  for edge in edges { get_right(edit known, at_edge(device, edge)) }
  known
}

// Gives the drill a number for each small question that is left, which is out by `error`.
pub fn enter_pieces(edit drill: Drill, error: Int = 0) {
  while drill.round.open_piece() is some(piece) {
    drill.enter(:number((piece.answer(drill.round.question) + error) % 257))
  }
}
