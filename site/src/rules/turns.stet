// When each step and each length last had a question set aside for it, so that they can take turns.
import json { Json }
import ./question { Length }
import ./steps { Step }

pub type Turns { steps: Map<Step, Int> = Map(), lengths: Map<Length, Int> = Map() }
pub Turns is Json

pub fn Turns.new() -> Turns { Turns {} }

// These two give that question's number, or 0 if there hasn't been one.
pub fn Turns.last_practice(self, step: Step) -> Int { @steps.get(step) else 0 }
pub fn Turns.last_check(self, length: Length) -> Int { @lengths.get(length) else 0 }

pub fn Turns.record_practice(edit self, step: Step, number: Int) { @steps[step] = number }
pub fn Turns.record_check(edit self, length: Length, number: Int) { @lengths[length] = number }
