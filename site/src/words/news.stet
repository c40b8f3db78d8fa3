// What an answer means for the practice ahead.
import ../rules/diagnosis
import ../rules/learner { Learner }
import ../rules/question { Question, Reply }
import ./asking

pub fn after_miss(asked: Question, reply: Reply) -> Text? {
  miss = try diagnosis.examine(asked, reply)
  edges = "addresses just inside and just outside /{learner.weak_length(miss, asked)} blocks"
  step = miss.slip.step() else return "Coming up: {edges}."
  "Coming up: “{asking.step_name(step)}” in smaller questions, and {edges}."
}

pub fn recoveries(before: Learner, after: Learner) -> List<Text> {
  folded = before.ladder.broken.keys().filter(step => not after.ladder.broken.has(step))
  mended =
    question.all_lengths.filter(length => is_weak(before, length) and not is_weak(after, length))
  folded.map(step => "“{asking.step_name(step)}” is folded back in.")
    + mended.map(length => "You’ve found all four edges of /{length}.")
}

fn is_weak(known: Learner, length: question.Length) -> Bool {
  known.standing(length).strength() is :weak
}
