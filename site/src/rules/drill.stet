// The whole drill as one value, which is all that the page saves.
import json { Json }
import random
import ./address { Address }
import ./learner { Learner }
import ./pace { Pace }
import ./plan { Beat, Purpose, Scope }
import ./question { Question }
import ./round { Entry, Retype, Round }

// These two look like neighbors, and aren't.
const opening = Question {
  host: Address(10, 20, 4, 77),
  length: 27,
  ask: :neighbor(Address(10, 20, 4, 98)),
}

pub type Drill {
  pub readonly learner: Learner,
  pub readonly round: Round,
  pub readonly purpose: Purpose = :fresh,
  pub readonly scope: Scope = :from(24),
  pub readonly number: Int = 1,
  pub readonly pace: Pace = Pace(),
  beat: Beat = :step,
}

pub Drill is Json

pub fn Drill.new(first: Question = opening) -> Drill {
  Drill { learner: Learner(), round: Round(first, []) }
}

pub fn Drill.submit(edit self, typed: Str, took: Duration? = none) fails Retype {
  // What is sent back leaves no trace.
  claim if fails { identical(self, old self) }

  // Where an address is wanted, text is sent back exactly when it isn't one.
  claim if (old @round).open_piece() is none { fails == (address.parse(typed.trim()) fails) }

  @enter(@round.read(typed), took: took)
}

// `took` is how long the question has been showing, if that's known.
pub fn Drill.enter(edit self, entry: Entry, took: Duration? = none) {
  claim if (old @round).is_finished() { identical(self, old self) }

  asked = @round.open_piece()
  if not @round.accept(entry) { return }
  if asked is some(piece) and entry is :number(number) {
    @learner.record_piece(@round.question, piece, number)
  } else {
    @learner.record_round(@round)
    if took is some(time) and @round.pieces.is_empty() and @round.is_clean() { @pace.record(time) }
  }
}

pub fn Drill.walk_through(edit self) { @round.walk_through() }

pub fn Drill.next(edit self, seed: Int) {
  claim identical(@learner, old @learner)

  if not @round.is_finished() { return }

  // A miss on a new question is followed up at once, while it's fresh in her mind.
  is_new_miss = @purpose is :fresh and not @round.is_clean()
  @beat = if is_new_miss { :step } else { plan.following(@beat) }
  @number += 1
  @deal(seed)
}

// A question that hasn't been started is replaced, and any other is left to be finished.
pub fn Drill.set_scope(edit self, scope: Scope, seed: Int) {
  claim identical(@learner, old @learner)

  if scope == @scope { return }
  @scope = scope
  if @round.is_untouched() { @deal(seed) }
}

fn Drill.deal(edit self, seed: Int) {
  claim @round.pieces == @learner.ladder.prompts_for(@round.question)
  claim if @beat is :first_edge | :second_edge and plan.has_weak_length(@learner, @scope) {
    plan.probes_owed_edge(@learner, @round.question)
  }

  var rng = random.new(seed)
  (purpose, asked) = plan.next_question(@learner, @scope, @beat, @round.question.kind(), edit rng)
  @purpose = purpose
  @round = Round(asked, @learner.ladder.prompts_for(asked))
}
