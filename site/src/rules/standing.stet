// How well one prefix length is known.
import json { Json }
import ./block { Edge }
import ./question { Question }

const solid_run = 3

pub type Strength = untried | weak | learning | solid

// `owed` has the edges that haven't been judged correctly since the last miss. When the last of
// them goes, `is_closing` keeps the length weak until she has passed its closing check. `run`
// counts the clean rounds since its last missed question, leaving out those while it was weak.
pub type Standing {
  pub readonly owed: List<Edge> = [],
  is_closing: Bool = false,
  pub readonly right: Int = 0,
  pub readonly missed: Int = 0,
  pub readonly run: Int = 0,
}

// Saves keep the name that this field first had.
pub Standing is Json { run as "streak" }

pub fn Standing.new() -> Standing { Standing {} }

pub fn Standing.is_weak(self) -> Bool { not @owed.is_empty() or @is_closing }

pub fn Standing.owes_only_closing(self) -> Bool { @is_weak() and @owed.is_empty() }

pub fn Standing.strength(self) -> Strength {
  claim (result is :weak) == (not @owed.is_empty() or @is_closing)
  claim if result is :solid { @run >= 3 }

  if @is_weak() { return :weak }
  if @right == 0 { return :untried }
  if @run >= solid_run { :solid } else { :learning }
}

pub fn Standing.record_miss(edit self) {
  claim every edge: Edge { @owed.has(edge) }

  @owed = [:before, :first, :last, :after]
  @is_closing = false
  @missed += 1
  @run = 0
}

pub fn Standing.restart_run(edit self) { @run = 0 }

pub spec fn Standing.without_run(self) -> Standing { Standing { ..self, run: 0 } }

pub fn Standing.record_right(edit self, asked: Question) {
  // Nothing settles an edge but a right answer at that very edge.
  claim every edge: Edge {
    @owed.has(edge) == ((old @owed).has(edge) and asked.tested_edge() != edge)
  }

  // A length that was weak a moment ago isn't solid yet, so its run starts afterward.
  if not @owed.is_empty() {
    tested = asked.tested_edge()
    @owed = @owed.filter(edge => tested != edge)
    @is_closing = @owed.is_empty()
  } else if @is_closing {
    @is_closing = not asked.is_fair_boundary()
  } else {
    @run += 1
  }

  @right += 1
}
