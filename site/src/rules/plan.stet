// Chooses what to ask next.
import json { Json }
import random { Rng }
import ./dealer
import ./learner { Learner }
import ./question { Kind, Length, Question }
import ./steps { Step }

// New questions come from the scope. Repairs go on at any length, unless the scope is just one.
pub type Scope = from(Length) | only(Length)
pub Scope is Json

pub type Purpose = fresh | step(Step) | edge
pub Purpose is Json

// Repairs and new questions take turns, so that neither crowds the other out.
pub type Beat = step | first_edge | fresh | second_edge
pub Beat is Json

pub table following(beat: Beat) -> Beat {
  :step        => :first_edge
  :first_edge  => :fresh
  :fresh       => :second_edge
  :second_edge => :step
}

// Whether two devices share a subnet is the point of it all, so that comes up twice as often.
const fresh_kinds: List<Kind> = [:neighbor, :neighbor, :mask, :first, :last, :route]

pub fn Scope.has(self, length: Length) -> Bool {
  claim result == (self == :only(length) or (self is :from(shortest) and shortest <= length))

  match self {
    :from(shortest) => length >= shortest
    :only(chosen) => length == chosen
  }
}

pub fn Scope.repairs(self, length: Length) -> Bool {
  claim result == if self is :only(chosen) { length == chosen } else { true }

  self is :from(_) or @has(length)
}

pub fn next_question(
  learner: Learner,
  scope: Scope,
  beat: Beat,
  previous: Kind,
  edit rng: Rng,
) -> (Purpose, Question) {
  // While any length is weak, every other beat asks about an edge that such a length still owes.
  claim if beat is :first_edge | :second_edge and has_weak_length(learner, scope) {
    probes_owed_edge(learner, result.1)
  }

  claim is_planned(learner, scope, beat, result.0, result.1)

  if beat is :step and step_practice(learner, scope, edit rng) is some(practice) { return practice }
  if beat is not :fresh and nearest_to_recovery(learner, scope) is some(length) {
    owed = learner.standing(length).owed
    return (:edge, dealer.deal_at_edge(owed[rng.below(owed.size)], length, edit rng))
  }

  (:fresh, fresh_question(learner, scope, previous, edit rng))
}

// The lowest rung goes first, since its prompts would spoil another step's trial.
fn step_practice(learner: Learner, scope: Scope, edit rng: Rng) -> (Purpose, Question)? {
  claim (result is not none) == has_broken_step(learner, scope)
  claim if result is some((purpose, asked)) {
    purpose is :step(step) and practices(learner, step, asked) and scope.repairs(asked.length)
  }

  in_scope = learner.ladder.broken
    .map((step, breakout) => (step, breakout))
    .filter(((_, breakout)) => scope.repairs(breakout.length))
  (step, breakout) = try in_scope.min_by(entry => Int(entry.1.rung))
  (:step(step), dealer.deal(breakout.kind_to_practice(step), breakout.length, edit rng))
}

fn nearest_to_recovery(learner: Learner, scope: Scope) -> Length? {
  claim (result is not none) == has_weak_length(learner, scope)
  claim if result is some(length) {
    scope.repairs(length) and not learner.standing(length).owed.is_empty()
  }

  var nearest: Length? = none
  for length in 8..=30 {
    owed = learner.standing(length).owed.size
    if owed == 0 or not scope.repairs(length) { continue }
    if nearest is some(other) and learner.standing(other).owed.size < owed { continue }
    nearest = length
  }

  nearest
}

fn fresh_question(learner: Learner, scope: Scope, previous: Kind, edit rng: Rng) -> Question {
  claim scope.has(result.length)

  lengths = question.all_lengths.filter(length => scope.has(length))
  weights =
    lengths.map(length => if learner.standing(length).strength() is :solid { 1.0 } else { 3.0 })
  picked = rng.weighted(weights) else panic("every scope has a length")
  kind = rng.choice(fresh_kinds.filter(kind => kind != previous)) else panic("there are five kinds")
  dealer.deal(kind, lengths[picked], edit rng)
}

// A question is what its purpose says, and a repair that is due is never passed over.
pub spec fn is_planned(
  learner: Learner,
  scope: Scope,
  beat: Beat,
  purpose: Purpose,
  asked: Question,
) -> Bool {
  is_step_due = beat is :step and has_broken_step(learner, scope)
  is_edge_due = beat is not :fresh and has_weak_length(learner, scope) and not is_step_due
  match purpose {
    :step(step) => is_step_due and practices(learner, step, asked) and scope.repairs(asked.length)
    :edge => is_edge_due and probes_owed_edge(learner, asked) and scope.repairs(asked.length)
    :fresh => not is_step_due and not is_edge_due and scope.has(asked.length)
  }
}

pub spec fn has_broken_step(learner: Learner, scope: Scope) -> Bool {
  any _, breakout in learner.ladder.broken { scope.repairs(breakout.length) }
}

spec fn practices(learner: Learner, step: Step, asked: Question) -> Bool {
  learner.ladder.broken.get(step) is some(breakout)
    and asked.length == breakout.length
    and asked.kind() == breakout.kind_to_practice(step)
}

pub spec fn has_weak_length(learner: Learner, scope: Scope) -> Bool {
  any length in 8..=30 {
    scope.repairs(length) and not learner.standing(length).owed.is_empty()
  }
}

pub spec fn probes_owed_edge(learner: Learner, asked: Question) -> Bool {
  asked.tested_edge() is some(edge) and learner.standing(asked.length).owed.has(edge)
}
