// All that the drill has found out about the person who is using it.
import json { Json }
import ./block { Edge }
import ./diagnosis { Miss }
import ./ladder { Breakout, Ladder }
import ./question { Length, Question, Reply }
import ./round { Round }
import ./standing { Standing }
import ./steps { Piece, Step }

pub const misses_kept = 50

pub data Mistake { question: Question, reply: Reply }

pub type Learner {
  pub readonly ladder: Ladder = Ladder(),
  standings: Map<Length, Standing> = Map(),
  pub readonly mistakes: List<Mistake> = [],
}

pub Learner is Json

pub fn Learner.new() -> Learner { Learner {} }

pub fn Learner.standing(self, length: Length) -> Standing { @standings.get(length) else Standing() }

pub fn Learner.record_piece(edit self, question: Question, piece: Piece, number: Int) {
  claim has_recorded_piece(old self, self, question, piece, number)

  if number != piece.answer(question) { @blame(piece.step(), question.length, question) }
}

pub fn Learner.record_round(edit self, round: Round) {
  claim has_recorded_round(old self, self, round)
  claim has_earned_its_progress(old self, self, round)

  reply = round.reply else return
  question = round.question
  if diagnosis.examine(question, reply) is some(miss) {
    @blame(miss.slip.step(), weak_length(miss, question), question)
    @mistakes.insert(0, Mistake { question, reply })
    @mistakes.truncate(misses_kept)
  } else if round.is_clean() {
    @standings.get_or_insert(question.length, Standing()).record_right(question)
    for at, step in Step.all {
      invariant every other: Step {
        was = (old @ladder.broken).get(other)
        @ladder.broken.get(other)
          == if Int(other) < at {
            ladder.climbed(was, other, question, not round.pieces.is_empty())
          } else {
            was
          }
      }

      @ladder.climb(step, question, not round.pieces.is_empty())
    }
  }
}

// `length` is the one that was misjudged, which among routes or two masks needn't be the
// question's own.
fn Learner.blame(edit self, step: Step?, length: Length, question: Question) {
  claim is_blamed(old self, self, step, length, question)

  @standings.get_or_insert(length, Standing()).record_miss()
  @standings.get_or_insert(question.length, Standing()).restart_run()
  if step is some(troublesome) {
    @ladder.break_out(troublesome, length, question.kind(), question.form)
  }
}

pub fn weak_length(miss: Miss, question: Question) -> Length {
  claim result == if 8 <= miss.block.prefix <= 30 { miss.block.prefix } else { question.length }

  Length.of(miss.block.prefix) else question.length
}

// Only a clean round with no prompts, in the slip's own form and in which it would have shown,
// folds a step in. Only one at an edge settles that edge, and only a fair typed boundary after all
// four ends a weakness.
pub spec fn has_earned_its_progress(before: Learner, after: Learner, round: Round) -> Bool {
  has_earned_its_steps = every step, breakout in before.ladder.broken {
    after.ladder.broken.has(step)
      or (round.is_clean()
        and round.pieces.is_empty()
        and round.question.length == breakout.length
        and round.question.form == breakout.form
        and ladder.would_show_slip(step, breakout, round.question))
  }

  has_earned_its_edges = every length: Length {
    every edge in before.standing(length).owed {
      after.standing(length).owed.has(edge)
        or (round.is_clean()
          and round.question.length == length
          and round.question.tested_edge() == edge)
    }
  }

  has_earned_its_recoveries = every length: Length {
    if before.standing(length).strength() is :weak {
      after.standing(length).strength() is :weak
        or (before.standing(length).owed.is_empty()
          and round.is_clean()
          and round.question.length == length
          and round.question.is_fair_boundary())
    }
  }

  has_earned_its_steps and has_earned_its_edges and has_earned_its_recoveries
}

// A wrong small answer is a miss in its own step, and a right one changes nothing.
pub spec fn has_recorded_piece(
  before: Learner,
  after: Learner,
  question: Question,
  piece: Piece,
  number: Int,
) -> Bool {
  if number == piece.answer(question) { return identical(after, before) }
  is_blamed(before, after, piece.step(), question.length, question)
    and after.mistakes == before.mistakes
}

// A wrong whole answer is blamed and listed, a clean round is credited, and any other earns
// nothing.
pub spec fn has_recorded_round(before: Learner, after: Learner, round: Round) -> Bool {
  question = round.question
  if round.reply is some(reply) and diagnosis.examine(question, reply) is some(miss) {
    is_blamed(before, after, miss.slip.step(), weak_length(miss, question), question)
      and is_listed(before, after, Mistake { question, reply })
  } else if round.is_clean() {
    is_credited(before, after, round) and after.mistakes == before.mistakes
  } else {
    identical(after, before)
  }
}

// What a miss does. Its prefix length owes all four edges, its step is broken into pieces at that
// length and in that form, and the run restarts at the question's own length. All else stays.
spec fn is_blamed(
  before: Learner,
  after: Learner,
  step: Step?,
  length: Length,
  question: Question,
) -> Bool {
  (was, now) = (before.standing(length), after.standing(length))
  owes_every_edge = every edge: Edge { now.owed.has(edge) }
  is_counted = now.missed == was.missed + 1 and now.right == was.right and now.run == 0
  breaks_only_its_step = every other: Step {
    if step == other {
      after.ladder.broken.get(other)
        == Breakout { stage: :pieces, length, kind: question.kind(), form: question.form }
    } else {
      after.ladder.broken.get(other) == before.ladder.broken.get(other)
    }
  }

  restarts_only_its_run = every other: Length {
    kept = before.standing(other)
    other == length
      or after.standing(other) == if other == question.length { kept.without_run() } else { kept }
  }

  owes_every_edge and is_counted and breaks_only_its_step and restarts_only_its_run
}

// The last 50 missed questions are kept, newest first.
spec fn is_listed(before: Learner, after: Learner, mistake: Mistake) -> Bool {
  after.mistakes == [mistake] + before.mistakes[..min(before.mistakes.size, 49)]
}

// What a clean round does. It settles the edge that it asked about, or passes the closing check if
// that was all that was left, and it moves its own steps on.
spec fn is_credited(before: Learner, after: Learner, round: Round) -> Bool {
  question = round.question
  (was, now) = (before.standing(question.length), after.standing(question.length))
  settles_its_edge = every edge: Edge {
    now.owed.has(edge) == (was.owed.has(edge) and question.tested_edge() != edge)
  }

  recovers_by_closing =
    now.is_weak() == (was.is_weak() and not (was.owed.is_empty() and question.is_fair_boundary()))
  is_counted = now.right == was.right + 1
    and now.missed == was.missed
    and now.run == if was.is_weak() { was.run } else { was.run + 1 }
  moves_its_steps = every step: Step {
    after.ladder.broken.get(step)
      == ladder.climbed(before.ladder.broken.get(step), step, question, not round.pieces.is_empty())
  }

  keeps_other_lengths = every other: Length {
    other == question.length or after.standing(other) == before.standing(other)
  }

  settles_its_edge
    and recovers_by_closing
    and is_counted
    and moves_its_steps
    and keeps_other_lengths
}
