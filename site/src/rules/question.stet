// A question holds no answer. That is worked out from its bits whenever it's needed.
import json { Json }
import ./address { Address }
import ./block { Block, Edge }
import ./routes

// The prefix lengths that the drill asks about.
pub type Length = Int where 8 <= it <= 30

pub const all_lengths: List<Length> =
  List.filled_by(33, prefix => prefix).filter_map(prefix => Length.of(prefix))

pub type Kind = mask | first | last | neighbor | route

pub type Ask =
  | mask
  | first
  | last
  | neighbor(other: Address)
  | route(destination: Address, routes: List<Block>)

// Every question is about one block, which is the one that `host` is in.
pub data Question is Json { host: Address, length: Length, ask: Ask }

pub type Reply = address(Address) | inside(Bool) | route(Block)
pub Reply is Json

pub fn Question.block(self) -> Block { Block(@host, @length) }

pub fn Question.kind(self) -> Kind {
  match @ask {
    :mask => :mask
    :first => :first
    :last => :last
    :neighbor(_) => :neighbor
    :route(_, _) => :route
  }
}

pub fn Question.answer(self) -> Reply {
  // Two devices share a subnet exactly when they have that many leading bits in common.
  claim if @ask is :neighbor(other) { result == :inside(@host.shared_bits(other) >= @length) }

  match @ask {
    :mask => :address(block.mask(@length))
    :first => :address(@block().first)
    :last => :address(@block().last())
    :neighbor(other) => :inside(@block().holds(other))
    :route(destination, table) => :route(routes.most_specific(table, destination))
  }
}

// The address that has to be placed inside or outside the block, if there is one.
pub fn Question.probe(self) -> Address? {
  match @ask {
    :neighbor(address) | :route(address, _) => address
    else => none
  }
}

pub fn Question.tested_edge(self) -> Edge? { @block().edge_of(try @probe()) }
