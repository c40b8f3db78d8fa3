import ./examples { about, get_right }
import ./steps { Piece }

fn many_fresh(learner: Learner, scope: Scope, form: Form = :lengths) -> List<Question> {
  var rng = random.new(1)
  List.filled_by(600, _ => fresh_question(learner, scope, form, :mask, edit rng))
}

fn miss_piece(edit learner: Learner, length: Length, piece: Piece) {
  learner.record_piece(about("10.20.4.77/{length}", :last), piece, 200)
}

test "new questions reach every length in the range, and every kind but the last one asked" {
  shortest = each(8, 16, 24)
  asked = many_fresh(Learner(), :from(shortest), form: each(Form.lengths, Form.masks))
  for length in 8..=30 {
    expect asked.any(one => one.length == length) == (length >= shortest)
  }

  for kind in Kind.all {
    expect asked.any(one => one.kind() == kind) == (kind is not :mask | :length)
  }
}

test "a solid length comes up less often" {
  var learner = Learner()
  for _ in 0..3 { get_right(edit learner, about("10.20.4.77/30", :last)) }
  expect 120 < many_fresh(learner, :from(29)).count(asked => asked.length == 30) < 180
}

test "a step that is still in pieces is practiced before one that is on trial" {
  var learner = Learner(), rng = random.new(1)
  miss_piece(edit learner, 27, :block_size)
  for _ in 0..2 { get_right(edit learner, about("10.20.4.77/26", :last)) }
  miss_piece(edit learner, 20, :block_end)
  (purpose, asked) = next_question(learner, Turns(), :from(24), :both, :step, :mask, edit rng)
  expect purpose == :step(:end) and asked.length == 20
}

test "a trial waits out of turn only for a step whose prompts would spoil it" {
  (piece, first) = each((Piece.block_end, Step.end), (Piece.longest_match, Step.size))
  var learner = Learner(), taken = Turns(), rng = random.new(1)
  miss_piece(edit learner, 27, :block_size)
  for _ in 0..2 { get_right(edit learner, about("10.20.4.77/26", :last)) }
  miss_piece(edit learner, 20, piece)
  taken.record_practice(piece.step(), 5)
  expect next_question(learner, taken, :from(24), :both, :step, :mask, edit rng).0 == :step(first)
}

test "the weak length that owes the fewest edges is finished first" {
  var learner = Learner(), rng = random.new(1)
  for length in [20, 27, 29] { miss_piece(edit learner, length, :block_size) }
  get_right(edit learner, dealer.deal_at_edge(:last, 27, edit rng))
  expect length_to_check(learner, Turns(), :from(24), :second_check) == 27
}
