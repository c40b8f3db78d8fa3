// How well one prefix length is known.
import json { Json }
import ./block { Edge }

const solid_streak = 3

pub type Strength = untried | weak | learning | solid

// `owed` has the edges that haven't been judged correctly since the last miss.
pub type Standing {
  pub readonly owed: List<Edge> = [],
  pub readonly right: Int = 0,
  pub readonly missed: Int = 0,
  pub readonly streak: Int = 0,
}

pub Standing is Json

pub fn Standing.new() -> Standing { Standing {} }

pub fn Standing.strength(self) -> Strength {
  claim (result is :weak) == not @owed.is_empty()
  claim if result is :solid { @streak >= 3 }

  if not @owed.is_empty() { return :weak }
  if @right == 0 { return :untried }
  if @streak >= solid_streak { :solid } else { :learning }
}

pub fn Standing.record_miss(edit self) {
  claim every edge: Edge { @owed.has(edge) }

  @owed = [:before, :first, :last, :after]
  @missed += 1
  @streak = 0
}

pub fn Standing.restart_run(edit self) { @streak = 0 }

pub spec fn Standing.without_run(self) -> Standing { Standing { ..self, streak: 0 } }

pub fn Standing.record_right(edit self, tested: Edge?) {
  // Nothing settles an edge but a right answer at that very edge.
  claim every edge: Edge {
    @owed.has(edge) == ((old @owed).has(edge) and tested != edge)
  }

  // A length that was weak a moment ago isn't solid yet, so its streak starts afterward.
  if @owed.is_empty() { @streak += 1 }
  @owed = @owed.filter(edge => tested != edge)
  @right += 1
}
