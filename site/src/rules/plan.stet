// Chooses what to ask next.
import json { Json }
import random { Rng }
import ./dealer
import ./learner { Learner }
import ./question { Form, Kind, Length, Question }
import ./steps { Step }
import ./turns { Turns }

// What she has chosen to drill: a range, which runs from a length to /30, or one length by itself.
// New questions come from the scope. Repairs, which are steps' turns and checks, go on at any
// length, unless the scope is just one.
pub type Scope = from(Length) | only(Length)
pub Scope is Json

// Where each range that she can choose begins, from the narrowest to the widest.
pub const range_starts: List<Length> = [24, 16, 8]

// The switch, which sets the form of new questions and of checks.
pub type Forms = only(Form) | both
pub Forms is Json

// A check is of something that a weak length still owes: an edge, or its closing check.
pub type Purpose = fresh | step(Step) | check

// Saves keep the name from when every check was of an edge.
pub Purpose is Json { check as "edge" }

// Repairs and new questions take turns, so that neither crowds the other out.
pub type Beat = step | first_check | fresh | second_check

// Saves keep the names from when every check was of an edge.
pub Beat is Json {
  first_check as "first_edge"
  second_check as "second_edge"
}

pub table following(beat: Beat) -> Beat {
  :step         => :first_check
  :first_check  => :fresh
  :fresh        => :second_check
  :second_check => :step
}

// Whether two devices share a subnet is the point of it all, so that comes up twice as often.
const fresh_kinds: List<Kind> = [:neighbor, :neighbor, :two_masks, :mask, :first, :last, :route]

pub fn Scope.has(self, length: Length) -> Bool {
  claim result == (self == :only(length) or (self is :from(shortest) and shortest <= length))

  match self {
    :from(shortest) => length >= shortest
    :only(chosen) => length == chosen
  }
}

pub fn Scope.repairs(self, length: Length) -> Bool {
  claim result == if self is :only(chosen) { length == chosen } else { true }

  self is :from(_) or @has(length)
}

// Where the narrowest range that has this length begins.
pub fn narrowest_range_start(length: Length) -> Length {
  claim never panics

  range_starts.first_where(start => start <= length) else panic("the widest range has every length")
}

fn Forms.pick(self, edit rng: Rng) -> Form {
  match self {
    :only(form) => form
    :both => if rng.chance(0.5) { :masks } else { :lengths }
  }
}

pub fn next_question(
  learner: Learner,
  turns: Turns,
  scope: Scope,
  forms: Forms,
  beat: Beat,
  previous: Kind,
  edit rng: Rng,
) -> (Purpose, Question) {
  claim is_planned(learner, scope, beat, result.0, result.1)
  claim jumps_no_queue(learner, turns, scope, beat, result.0, result.1)
  claim result.0 is :step(_) or follows_the_switch(forms, result.1)

  if beat is :step and step_practice(learner, turns, scope, edit rng) is some(practice) {
    return practice
  }

  form = forms.pick(edit rng)
  if beat is not :fresh and length_to_check(learner, turns, scope, beat) is some(length) {
    owed = learner.standing(length).owed
    if owed.is_empty() {
      return (:check, dealer.deal_closing(length, edit rng, form: form))
    }

    return (:check, dealer.deal_at_edge(owed[rng.below(owed.size)], length, edit rng, form: form))
  }

  (:fresh, fresh_question(learner, scope, form, previous, edit rng))
}

// Steps take turns, except that a trial waits for as long as other steps' prompts would spoil it.
fn step_practice(
  learner: Learner,
  turns: Turns,
  scope: Scope,
  edit rng: Rng,
) -> (Purpose, Question)? {
  claim (result is not none) == has_broken_step(learner, scope)
  claim if result is some((purpose, dealt)) {
    purpose is :step(step) and practices(learner, step, dealt) and scope.repairs(dealt.length)
  }

  claim if result is some((:step(step), _)) { is_next_step(learner, turns, scope, step) }

  in_scope = learner.ladder.broken
    .map((step, breakout) => (step, breakout))
    .filter(((_, breakout)) => scope.repairs(breakout.length))
  (step, breakout) = try in_scope.min_by(
    entry => (learner.ladder.is_held_up(entry.0), turns.last_practice(entry.0), Int(entry.1.stage))
  )
  kind = breakout.kind_to_practice(step)
  asked = if breakout.stage is :trial {
    dealer.deal_fair_trial(kind, breakout.length, edit rng, form: breakout.form)
  } else {
    dealer.deal(kind, breakout.length, edit rng, form: breakout.form)
  }

  (:step(step), asked)
}

// One check goes to the length that has waited longest, so that none is left out. The other
// goes to the one that is nearest to recovery, so that they get finished.
fn length_to_check(learner: Learner, turns: Turns, scope: Scope, beat: Beat) -> Length? {
  claim (result is not none) == has_weak_length(learner, scope)
  claim if result is some(length) { scope.repairs(length) and learner.standing(length).is_weak() }

  claim if beat is :first_check and result is some(length) {
    is_next_length(learner, turns, scope, length)
  }

  weak = question.all_lengths.filter(
    length => scope.repairs(length) and learner.standing(length).is_weak()
  )
  if beat is :first_check {
    weak.min_by(length => (turns.last_check(length), -length))
  } else {
    weak.min_by(length => (learner.standing(length).owed.size, -length))
  }
}

fn fresh_question(
  learner: Learner,
  scope: Scope,
  form: Form,
  previous: Kind,
  edit rng: Rng,
) -> Question {
  claim scope.has(result.length) and follows_the_switch(:only(form), result)

  lengths = question.all_lengths.filter(length => scope.has(length))
  weights =
    lengths.map(length => if learner.standing(length).strength() is :solid { 1.0 } else { 3.0 })
  picked = rng.weighted(weights) else panic("every scope has a length")

  // The mask question is the same kind either way round.
  repeated: Kind = if previous is :length { :mask } else { previous }
  kind =
    rng.choice(fresh_kinds.filter(kind => kind != repeated)) else panic("there are other kinds")
  match (kind, form) {
    (:route, _) => dealer.deal(:route, lengths[picked], edit rng)
    (:mask, :masks) => dealer.deal(:length, lengths[picked], edit rng, form: form)
    else => dealer.deal(kind, lengths[picked], edit rng, form: form)
  }
}

// Routes keep their lengths, and the mask question never asks for what the device shows.
pub spec fn follows_the_switch(forms: Forms, asked: Question) -> Bool {
  is_chosen = forms is :both or forms == :only(asked.form)
  match asked.kind() {
    :route => asked.form is :lengths
    :mask => is_chosen and asked.form is :lengths
    :length => is_chosen and asked.form is :masks
    else => is_chosen
  }
}

// A question is what its purpose says, and a repair that is due is never passed over. So while any
// length is weak, every other beat is a check that such a length still owes.
pub spec fn is_planned(
  learner: Learner,
  scope: Scope,
  beat: Beat,
  purpose: Purpose,
  asked: Question,
) -> Bool {
  is_step_due = beat is :step and has_broken_step(learner, scope)
  is_check_due = beat is not :fresh and has_weak_length(learner, scope) and not is_step_due
  match purpose {
    :step(step) => is_step_due and practices(learner, step, asked) and scope.repairs(asked.length)
    :check => is_check_due and is_owed_check(learner, asked) and scope.repairs(asked.length)
    :fresh => not is_step_due and not is_check_due and scope.has(asked.length)
  }
}

// A repair that she keeps missing can't take the turn of one that has waited longer.
pub spec fn jumps_no_queue(
  learner: Learner,
  turns: Turns,
  scope: Scope,
  beat: Beat,
  purpose: Purpose,
  asked: Question,
) -> Bool {
  match purpose {
    :step(step) => is_next_step(learner, turns, scope, step)
    :check if beat is :first_check => is_next_length(learner, turns, scope, asked.length)
    else => true
  }
}

spec fn is_next_step(learner: Learner, turns: Turns, scope: Scope, step: Step) -> Bool {
  every other, breakout in learner.ladder.broken {
    if scope.repairs(breakout.length) and not learner.ladder.is_held_up(other) {
      not learner.ladder.is_held_up(step)
        and turns.last_practice(step) <= turns.last_practice(other)
    }
  }
}

spec fn is_next_length(learner: Learner, turns: Turns, scope: Scope, length: Length) -> Bool {
  every other in 8..=30 {
    if scope.repairs(other) and learner.standing(other).is_weak() {
      turns.last_check(length) <= turns.last_check(other)
    }
  }
}

pub spec fn has_broken_step(learner: Learner, scope: Scope) -> Bool {
  any _, breakout in learner.ladder.broken { scope.repairs(breakout.length) }
}

spec fn practices(learner: Learner, step: Step, asked: Question) -> Bool {
  learner.ladder.broken.get(step) is some(breakout)
    and asked.length == breakout.length
    and asked.form == breakout.form
    and asked.kind() == breakout.kind_to_practice(step)
    and (breakout.stage is not :trial or asked.is_fair_trial())
}

pub spec fn has_weak_length(learner: Learner, scope: Scope) -> Bool {
  any length in 8..=30 { scope.repairs(length) and learner.standing(length).is_weak() }
}

// The question is about an edge that its length owes, or is the closing check if none is left.
pub spec fn is_owed_check(learner: Learner, asked: Question) -> Bool {
  standing = learner.standing(asked.length)
  if standing.owes_only_closing() { return asked.is_fair_boundary() }
  asked.tested_edge() is some(edge) and standing.owed.has(edge)
}
