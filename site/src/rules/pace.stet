// How long the latest clean rounds took, of those that had no small questions.
import json { Json }

const times_kept = 20

pub type Pace { milliseconds: List<u32> = [] }
pub Pace is Json

pub fn Pace.new() -> Pace { Pace {} }

pub fn Pace.record(edit self, took: Duration) {
  @milliseconds.insert(0, u32.of(took.ms()) else return)
  @milliseconds.truncate(times_kept)
}

// This is the median, so that being called away from one question doesn't spoil it.
pub fn Pace.typical_seconds(self) -> F64? {
  if @milliseconds.is_empty() { return none }
  times = @milliseconds.sorted()
  (F64(times[(times.size - 1) / 2]) + F64(times[times.size / 2])) / 2000.0
}

test "only the latest twenty times count" {
  var pace = Pace()
  for _ in 0..30 { pace.record(9s) }
  for _ in 0..10 { pace.record(2s) }
  expect pace.typical_seconds() == 5.5
}
