// All that the drill has found out about the person who is using it.
import json { Json }
import ./block { Edge }
import ./diagnosis { Miss }
import ./ladder { Ladder, Rung }
import ./question { Kind, Length, Question, Reply }
import ./round { Round }
import ./standing { Standing }
import ./steps { Piece, Step }

pub const misses_kept = 50

pub data Mistake { question: Question, reply: Reply }

pub type Learner {
  pub readonly ladder: Ladder = Ladder(),
  standings: Map<Length, Standing> = Map(),
  pub readonly mistakes: List<Mistake> = [],
}

pub Learner is Json

pub fn Learner.new() -> Learner { Learner {} }

pub fn Learner.standing(self, length: Length) -> Standing { @standings.get(length) else Standing() }

pub fn Learner.record_piece(edit self, question: Question, piece: Piece, number: Int) {
  claim if number == piece.answer(question) {
    identical(self, old self)
  } else {
    is_blamed(old self, self, piece.step(), question.length)
  }

  if number != piece.answer(question) { @blame(piece.step(), question.length, question.kind()) }
}

pub fn Learner.record_round(edit self, round: Round) {
  claim if round.reply is some(reply) and diagnosis.examine(round.question, reply) is some(miss) {
    is_blamed(old self, self, miss.slip.step(), weak_length(miss, round.question))
  }

  // A right answer never breaks a step out.
  claim if round.reply == round.question.answer() {
    every step, _ in @ladder.broken { (old @ladder.broken).has(step) }
  }

  // Only a clean round with no prompts folds a step in, and only one at an edge settles that edge.
  claim every step, breakout in old @ladder.broken {
    @ladder.broken.has(step)
      or (round.is_clean()
        and round.pieces.is_empty()
        and round.question.length == breakout.length
        and round.question.kind() is not :neighbor)
  }

  claim every length: Length {
    every edge in (old self).standing(length).owed {
      @standing(length).owed.has(edge)
        or (round.is_clean()
          and round.question.length == length
          and round.question.tested_edge() == edge)
    }
  }

  reply = round.reply else return
  question = round.question
  if diagnosis.examine(question, reply) is some(miss) {
    @blame(miss.slip.step(), weak_length(miss, question), question.kind())
    @mistakes.insert(0, Mistake { question, reply })
    @mistakes.truncate(misses_kept)
  } else if round.is_clean() {
    @standings.get_or_insert(question.length, Standing()).record_right(question.tested_edge())
    for step in Step.all { @ladder.climb(step, question, not round.pieces.is_empty()) }
  }
}

fn Learner.blame(edit self, step: Step?, length: Length, kind: Kind) {
  claim is_blamed(old self, self, step, length)

  @standings.get_or_insert(length, Standing()).record_miss()
  if step is some(troublesome) { @ladder.break_out(troublesome, length, kind) }
}

pub fn weak_length(miss: Miss, question: Question) -> Length {
  Length.of(miss.block.prefix) else question.length
}

// What a miss does. Its prefix length owes all four edges, its step is broken into pieces, and
// every other length and step stays as it was.
spec fn is_blamed(before: Learner, after: Learner, step: Step?, length: Length) -> Bool {
  owes_every_edge = every edge: Edge { after.standing(length).owed.has(edge) }
  keeps_other_lengths = every other: Length {
    other == length or after.standing(other) == before.standing(other)
  }

  breaks_only_its_step = every other: Step {
    if step == other {
      after.ladder.broken.get(other)?.rung == Rung.pieces
    } else {
      after.ladder.broken.get(other) == before.ladder.broken.get(other)
    }
  }

  owes_every_edge and keeps_other_lengths and breaks_only_its_step
}
