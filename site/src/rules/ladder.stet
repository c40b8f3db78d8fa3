// The steps that have been broken out, and how each one earns its way back in.
import json { Json }
import ./question { Form, Kind, Length, Question }
import ./steps { Piece, Step }

// A step that is broken out is first asked in two pieces, then as one prompt, and then it's left to
// be done in the head, on trial.
pub type Stage = pieces | prompt | trial

// `length`, `kind` and `form` say where the slip was made, so that the step is practiced there.
pub data Breakout { stage: Stage, length: Length, kind: Kind, form: Form = :lengths }

// Saves keep the name that this field first had.
Breakout is Json { stage as "rung" }

// The kind of question in which to practice a step. That's the kind in which it went wrong, unless
// such a question couldn't move it on a stage.
pub fn Breakout.kind_to_practice(self, step: Step) -> Kind {
  // Practice is never of a kind that would leave her stuck. From /24 on, there's nothing to fill.
  claim step.is_needed_for(result, @length, @form) or (step is :fill and @length >= 24)
  claim if @stage is :trial { result is not :neighbor }

  // These are tried in the kind of typed answer where they slipped. Each other step has just one
  // kind of question that asks for its result.
  suits_a_trial = step is :octet | :size | :fill and @kind is :mask | :first | :last
  if step.is_needed_for(@kind, @length, @form) and (@stage is not :trial or suits_a_trial) {
    return @kind
  }

  match step {
    :read => :length
    :mask => :mask
    :octet | :start => :first
    :size | :end | :fill => :last
    :specificity => :route
    :sides => :two_masks
  }
}

pub type Ladder { pub readonly broken: Map<Step, Breakout> = Map() }
pub Ladder is Json

pub fn Ladder.new() -> Ladder { Ladder {} }

pub fn Ladder.break_out(edit self, step: Step, length: Length, kind: Kind, form: Form) {
  claim @broken.get(step) == Breakout { stage: :pieces, length, kind, form }
  claim every other: Step {
    other == step or @broken.get(other) == (old @broken).get(other)
  }

  @broken[step] = Breakout { stage: :pieces, length, kind, form }
}

// Call this only for a clean round. `had_prompts` says whether it had any small questions.
pub fn Ladder.climb(edit self, step: Step, question: Question, had_prompts: Bool) {
  claim every other: Step {
    other == step or @broken.get(other) == (old @broken).get(other)
  }

  claim @broken.get(step) == climbed((old @broken).get(step), step, question, had_prompts)

  if not step.is_part_of(question) { return }
  breakout = @broken.get(step) else return
  match breakout.stage {
    :pieces => @broken[step] = Breakout { ..breakout, stage: :prompt }
    :prompt => @broken[step] = Breakout { ..breakout, stage: :trial }
    :trial => {
      is_its_trial = question.length == breakout.length
        and question.form == breakout.form
        and question.kind() == breakout.kind_to_practice(step)
        and question.is_fair_trial()
      if is_its_trial and not had_prompts { _ = @broken.swap_remove(step) }
    }
  }
}

// Whether someone who still made the step's slip would get this question wrong.
pub spec fn would_show_slip(step: Step, breakout: Breakout, asked: Question) -> Bool {
  needs_its_length = every used in 8..=30 {
    used == asked.length or Question { ..asked, length: used }.answer() != asked.answer()
  }

  // A slip in a typed answer may belong to that kind of answer alone.
  repeats_the_kind = breakout.kind is not :mask | :first | :last or asked.kind() == breakout.kind
  match step {
    :read => asked.ask is :length and needs_its_length
    :octet | :size => asked.ask is :mask | :first | :last and needs_its_length and repeats_the_kind
    :mask => asked.ask is :mask and needs_its_length
    :start => asked.ask is :first and needs_its_length
    :end => asked.ask is :last and needs_its_length
    :fill => asked.ask is :first | :last
      and needs_its_length
      and (breakout.kind is not :first | :last or asked.kind() == breakout.kind)
      and asked.answer() is :address(right)
      and right.octet(3) != asked.host.octet(3)
    :specificity => asked.ask is :route(destination, table)
      and table.count(route => route.first.shared_bits(destination) >= route.prefix) >= 2
    :sides => asked.ask is :two_masks(other, other_length)
      and min(asked.length, other_length)
        <= asked.host.shared_bits(other)
        < max(asked.length, other_length)
  }
}

// Where a step stands after a clean round. No stage is skipped, and the slip's place is remembered.
// It folds back in only when it has been done with no small questions, at the prefix length and in
// the form where it went wrong, in a fair trial of the kind in which it's practiced.
pub spec fn climbed(
  was: Breakout?,
  step: Step,
  question: Question,
  had_prompts: Bool,
) -> Breakout? {
  claim if was is some(on_trial) and result is none { would_show_slip(step, on_trial, question) }

  before = try was
  passes_its_trial = not had_prompts
    and question.length == before.length
    and question.form == before.form
    and question.kind() == before.kind_to_practice(step)
    and question.is_fair_trial()
  match before.stage {
    _ if not step.is_part_of(question) => before
    :pieces => Breakout { ..before, stage: :prompt }
    :prompt => Breakout { ..before, stage: :trial }
    :trial => if passes_its_trial { none } else { before }
  }
}

// The small questions to ask ahead of this one, in the order that the steps are worked.
pub fn Ladder.prompts_for(self, question: Question) -> List<Piece> {
  // Only a troublesome step is broken up, and it has its own prompt until it's on trial.
  claim every piece in result {
    @broken.has(piece.step()) and piece.step().is_part_of(question)
  }

  claim every step, breakout in @broken {
    result.has(step.pieces().1) == (step.is_part_of(question) and breakout.stage is not :trial)
  }

  claim every step, breakout in @broken {
    result.has(step.pieces().0) == (step.is_part_of(question) and breakout.stage is :pieces)
  }

  Piece.all.filter(piece => piece.step().is_part_of(question) and @asks(piece))
}

// Whether the step is on trial, in a kind of question that still has another step's prompts.
pub fn Ladder.is_held_up(self, step: Step) -> Bool {
  own = @broken.get(step) else return false
  own.stage is :trial and Piece.all.any(piece => {
    piece.step().is_needed_for(own.kind_to_practice(step), own.length, own.form) and @asks(piece)
  })
}

fn Ladder.asks(self, piece: Piece) -> Bool {
  breakout = @broken.get(piece.step()) else return false
  match breakout.stage {
    :pieces => true
    :prompt => piece == piece.step().pieces().1
    :trial => false
  }
}
