// The whole drill as one value, which is all that the page saves.
import json { Json }
import random
import ./address { Address }
import ./block
import ./learner { Learner }
import ./pace { Pace }
import ./plan { Beat, Forms, Purpose, Scope }
import ./question { Length, Question }
import ./round { Entry, Retype, Round }
import ./steps { Step }
import ./turns { Turns }

// These two look like neighbors, and aren't.
const opening = Question {
  host: Address(10, 20, 4, 77),
  length: 27,
  ask: :neighbor(Address(10, 20, 4, 98)),
}

pub type Drill {
  pub readonly learner: Learner,
  pub readonly round: Round,
  pub readonly purpose: Purpose = :fresh,
  pub readonly scope: Scope = :from(24),
  pub readonly forms: Forms = :both,
  pub readonly number: Int = 1,
  pub readonly pace: Pace = Pace(),
  beat: Beat = :step,
  turns: Turns = Turns(),

  // Where the range that she last left began. An older save may be on one length without this.
  last_range_start: Length? = none,
}
  // Nothing is held against her, or credited to her, without a new answer to the question in hand.
  claim every pub method {
    identical(@learner, old @learner)
      or (old @round.reply is none
        and @round.question == old @round.question
        and (@round.reply is not none or @round.numbers.size > old @round.numbers.size))
  }
  // However the drill is used, only a clean round folds a step in, settles an edge or ends a
  // length's weakness.
  claim every pub method {
    learner.has_earned_its_progress(old @learner, @learner, @round)
  }
  claim every pub method { keeps_true_runs(old self, self) }
  // Whatever she does once she has looked a question up, she gains nothing by that round.
  claim every pub method {
    not old @round.is_looked_up or has_gained_nothing(old self, self)
  }
  // Nothing that she does on one length, or in getting there, loses the range that she had.
  claim every pub method {
    @scope is :from(_) or @range_start() == (old self).range_start()
  }

// Saves keep the name that this field first had.
pub Drill is Json { last_range_start as "left_range" }

pub fn Drill.new(first: Question = opening) -> Drill {
  Drill { learner: Learner(), round: Round(first, []) }
}

pub fn Drill.submit(edit self, typed: Str, took: Duration? = none) fails Retype {
  // What is sent back leaves no trace.
  claim if fails { identical(self, old self) }

  // Where an address or a length is wanted, text is sent back exactly when it isn't one.
  spec wants_length = (old @round).open_piece() is none and old @round.question.ask is :length
  spec wants_address = (old @round).open_piece() is none and not wants_length
  claim if wants_address { fails == (address.parse(typed.trim()) fails) }
  claim if wants_length { fails == (block.parse_prefix(typed.trim()) is none) }

  // Anything else is recorded as just what was typed.
  claim if succeeds {
    if wants_address {
      has_taken(old self, self, :whole(:address(address.parse(typed.trim()))))
    } else if wants_length {
      block.parse_prefix(typed.trim()) is some(length)
        and has_taken(old self, self, :whole(:length(length)))
    } else {
      typed.trim().parse_digits(10) is some(number)
        and 0 <= number <= 256
        and has_taken(old self, self, :number(number))
    }
  }

  claim if (old @round).open_piece() is not none {
    succeeds == (typed.trim().parse_digits(10) is some(number) and number <= 256)
  }

  @enter(@round.read(typed), took: took)
}

// `took` is how long the question has been showing, if that's known.
pub fn Drill.enter(edit self, entry: Entry, took: Duration? = none) {
  claim if (old @round).is_finished() { identical(self, old self) }
  claim has_taken(old self, self, entry)

  asked = @round.open_piece()
  if not @round.accept(entry) { return }
  if asked is some(piece) and entry is :number(number) {
    @learner.record_piece(@round.question, piece, number)
  } else {
    @learner.record_round(@round)
    if took is some(time) and @round.pieces.is_empty() and @round.is_clean() { @pace.record(time) }
  }
}

// An entry that the round was waiting for goes into the round, and from there to the learner.
spec fn has_taken(before: Drill, after: Drill, entry: Entry) -> Bool {
  if not before.round.awaits(entry) { return identical(after, before) }
  reaches_the_learner = match entry {
    :number(number) => {
      (asked, piece) = (before.round.question, before.round.pieces[before.round.numbers.size])
      learner.has_recorded_piece(before.learner, after.learner, asked, piece, number)
    }
    :whole(_) => learner.has_recorded_round(before.learner, after.learner, after.round)
  }

  round.is_answered(before.round, after.round, entry)
    and reaches_the_learner
    and identical(after, Drill {
      ..before,
      round: after.round,
      learner: after.learner,
      pace: after.pace,
    })
}

// A length's run counts only the clean rounds at that length since its last missed question.
spec fn keeps_true_runs(before: Drill, after: Drill) -> Bool {
  (played, asked) = (after.round, after.round.question)
  has_ended = before.round.reply is none and played.reply is not none
  at = before.round.numbers.size
  has_missed = (has_ended and played.reply != asked.answer())
    or (played.numbers.get(at) is some(number) and number != played.pieces[at].answer(asked))

  every length: Length {
    (was, now) = (before.learner.standing(length).run, after.learner.standing(length).run)
    if length == asked.length and has_missed {
      now == 0
    } else if length == asked.length and has_ended and played.is_clean() {
      now == was or now == was + 1
    } else {
      now == was or now == 0
    }
  }
}

// No step has moved on, and no edge, weakness, run, right answer or time is any the better.
spec fn has_gained_nothing(before: Drill, after: Drill) -> Bool {
  keeps_its_steps = every step, was in before.learner.ladder.broken {
    after.learner.ladder.broken.get(step) is some(now) and Int(now.stage) <= Int(was.stage)
  }

  keeps_its_lengths = every length: Length {
    (was, now) = (before.learner.standing(length), after.learner.standing(length))
    owes_its_edges = every edge in was.owed { now.owed.has(edge) }
    owes_its_edges
      and (now.is_weak() or not was.is_weak())
      and (now.run == was.run or now.run == 0)
      and now.right == was.right
  }

  keeps_its_steps and keeps_its_lengths and identical(after.pace, before.pace)
}

// She has opened `seen` in Explore. That shows the answer however far another tab has got with it.
pub fn Drill.look_up(edit self, seen: Question) {
  // A look is never a miss, and takes nothing away.
  claim identical(self, Drill { ..old self, round: @round })
  claim if old @round.question == seen and old @round.reply is none {
    @round.is_looked_up and @round == (old @round).with_a_look()
  } else {
    identical(self, old self)
  }

  if @round.question == seen { @round.look_up() }
}

pub fn Drill.walk_through(edit self) {
  claim identical(self, Drill { ..old self, round: @round })
  claim @round.is_guided or @round.is_finished()

  @round.walk_through()
}

pub fn Drill.next(edit self, seed: Int) {
  claim identical(@learner, old @learner) and @scope == old @scope and @forms == old @forms
  claim if old @round.is_finished() { @is_newly_dealt() } else { identical(self, old self) }

  // However she answers, checks can't be put off.
  claim if old @round.is_finished() and plan.has_weak_length(@learner, @scope) {
    plan.is_owed_check(@learner, @round.question) or @longest_wait() < (old self).longest_wait()
  }

  claim if old @round.is_finished() {
    has_used_its_turn(old self, self) and @number == old @number + 1
  }

  if not @round.is_finished() { return }
  match @purpose {
    :step(step) => @turns.record_practice(step, @number)
    :check => @turns.record_check(@round.question.length, @number)
    :fresh => {}
  }

  // After a miss on a new question, steps get their turn at once, while it's fresh in her mind.
  is_new_miss = @purpose is :fresh and not @round.is_clean()
  @beat = if is_new_miss { :step } else { plan.following(@beat) }
  @number += 1
  @deal(seed)
}

// The step or the length that the question was set aside for goes to the back, and no other moves.
spec fn has_used_its_turn(before: Drill, after: Drill) -> Bool {
  moves_its_step = every step: Step {
    after.turns.last_practice(step)
      == if before.purpose == :step(step) {
        before.number
      } else {
        before.turns.last_practice(step)
      }
  }

  moves_its_length = every length: Length {
    is_checked = before.purpose is :check and before.round.question.length == length
    after.turns.last_check(length)
      == if is_checked { before.number } else { before.turns.last_check(length) }
  }

  moves_its_step and moves_its_length
}

// A question that hasn't been started is replaced, and any other is left to be finished.
pub fn Drill.set_scope(edit self, scope: Scope, seed: Int) {
  claim identical(@learner, old @learner) and @scope == scope and @beat == old @beat
  claim identical(@turns, old @turns) and @forms == old @forms
  claim if scope != old @scope and old @round.numbers.is_empty() and old @round.reply is none {
    @is_newly_dealt()
  } else {
    @round == old @round
  }

  if scope == @scope { return }
  @last_range_start = @range_start()
  @scope = scope
  if @round.is_untouched() { @deal(seed) }
}

// The length at which her range begins, or else the one that she last had.
fn Drill.range_start(self) -> Length? {
  if @scope is :from(shortest) { shortest } else { @last_range_start }
}

// Where no range is remembered, she gets the narrowest that has the length.
pub fn Drill.leave_length(edit self, seed: Int) {
  claim @scope is :from(_)
  claim if (old self).range_start() is some(shortest) { @scope == :from(shortest) }

  :only(length) = @scope else return
  @set_scope(:from(@last_range_start else plan.narrowest_range_start(length)), seed)
}

// This treats the question in hand just as a change of scope does.
pub fn Drill.set_forms(edit self, forms: Forms, seed: Int) {
  claim identical(self, Drill { ..old self, forms, round: @round, purpose: @purpose })
  claim if forms != old @forms and old @round.numbers.is_empty() and old @round.reply is none {
    @is_newly_dealt()
  } else {
    @round == old @round
  }

  if forms == @forms { return }
  @forms = forms
  if @round.is_untouched() { @deal(seed) }
}

fn Drill.deal(edit self, seed: Int) {
  claim @is_newly_dealt()

  var rng = random.new(seed)
  (purpose, asked) =
    plan.next_question(@learner, @turns, @scope, @forms, @beat, @round.question.kind(), edit rng)
  @purpose = purpose
  @round = Round(asked, @learner.ladder.prompts_for(asked))
}

// Makes the change and returns true, unless the drill has moved on from the round that was shown.
// A look in another tab doesn't move it on.
pub fn change_if_at<E>(
  edit saved: Drill,
  shown: Round,
  make_change: pure fn(edit Drill) fails E,
) -> Bool fails E {
  spec is_shown = old saved.round == shown or old saved.round == shown.with_a_look()
  claim if not is_shown { succeeds and identical(saved, old saved) }
  claim if succeeds { result == is_shown }

  if saved.round != shown and saved.round != shown.with_a_look() { return false }
  make_change(edit saved)
  true
}

// The round is unanswered, was chosen by the plan, and has just the broken-out steps' prompts.
spec fn Drill.is_newly_dealt(self) -> Bool {
  asked = @round.question
  @round == Round(asked, @learner.ladder.prompts_for(asked))
    and plan.is_planned(@learner, @scope, @beat, @purpose, asked)
    and plan.jumps_no_queue(@learner, @turns, @scope, @beat, @purpose, asked)
    and (@purpose is :step(_) or plan.follows_the_switch(@forms, asked))
}

// The most questions that can come between this one and the next check.
spec fn Drill.longest_wait(self) -> Int {
  claim 0 <= result <= 2

  match @beat {
    :first_check => 2
    :step if @purpose is not :fresh => 0
    else => 1
  }
}
