// What an answer means for the practice ahead.
import ../rules/diagnosis
import ../rules/learner { Learner }
import ../rules/plan { Scope }
import ../rules/question
import ../rules/round { Round }
import ./asking

pub fn lost_credit(round: Round) -> Str? {
  if not round.is_looked_up or round.reply != round.question.answer() { return none }
  "It doesn’t count, because you looked in Explore before you answered."
}

pub fn outlook(round: Round, scope: Scope) -> Text? {
  if round.is_clean() { return none }
  spoilers = if round.is_looked_up { "slip, walk-through or look" } else { "slip or walk-through" }
  miss = diagnosis.examine(round.question, try round.reply)
    else return "That was good practice. To move on, get one with no {spoilers}."

  length = learner.weak_length(miss, round.question)
  when = if scope.repairs(length) { "Coming up" } else { "When you go back to a range" }
  edges = "addresses just inside and just outside /{length} blocks"
  step = miss.slip.step() else return "{when}: {edges}."
  "{when}: “{asking.step_name(step)}” in smaller questions, and {edges}."
}

pub fn recoveries(before: Learner, after: Learner) -> List<Text> {
  folded = before.ladder.broken.keys().filter(step => not after.ladder.broken.has(step))
  mended = question.all_lengths.filter(
    length => before.standing(length).is_weak() and not after.standing(length).is_weak()
  )
  folded.map(step => "“{asking.step_name(step)}” is folded back in.")
    + mended.map(length => "/{length} has recovered.")
}
