import ./block { Block, Edge }
import ./dealer
import ./examples { about, enter_pieces, ip, routing, two_masks, with_masks }
import ./ladder { Stage }
import ./question { Form, Kind, Reply, Sides }
import ./routes
import ./steps { Piece }

type Move =
  | right
  | wrong_piece
  | wrong_length(Length)
  | flipped_bit(Length)
  | off_by_one
  | guided
  | rescope(Scope)
  | switch(Forms)

fn reply_for(asked: Question, move: Move) -> Reply {
  if move is :right | :wrong_piece | :guided | :rescope(_) | :switch(_) { return asked.answer() }
  match (asked.ask, asked.answer(), move) {
    (:route(_, table), _, :wrong_length(n) | :flipped_bit(n)) => :route(table[n % table.size])
    (_, :inside(is_inside), _) => :inside(not is_inside)
    (_, :sides(_), :wrong_length(n) | :flipped_bit(n)) => :sides(Sides.all[n % 4])
    (_, :sides(seen), _) => :sides(question.sides_of(seen.first_sees, not seen.second_sees))
    (_, _, :wrong_length(length)) => Question { ..asked, length }.answer()
    (_, :length(right), _) => :length(right + 1)
    (_, :address(right), :flipped_bit(n)) =>
      :address(Address { bits: right.bits ^ (1 << (31 - n)) })
    (_, :address(right), _) => :address(Address { bits: right.bits ^ 1 })
    else => asked.answer()
  }
}

fn finish(edit drill: Drill, move: Move) {
  if move is :guided { drill.walk_through() }
  enter_pieces(edit drill, error: if move is :wrong_piece { 1 } else { 0 })
  drill.enter(:whole(reply_for(drill.round.question, move)))
}

fn play(edit drill: Drill, move: Move, seed: Int) {
  if move is :switch(forms) { drill.set_forms(forms, seed) }
  if move is :rescope(scope) { drill.set_scope(scope, seed) }
  finish(edit drill, move)
  drill.next(seed + drill.number)
}

fn is_repaired(drill: Drill) -> Bool {
  drill.learner.ladder.broken.is_empty()
    and question.all_lengths.all(length => drill.learner.standing(length).strength() is not :weak)
}

test "whatever has gone wrong, right answers fold every step in and recover every length" (
  moves: List<Move>,
  seed: u32,
) {
  var drill = Drill()
  for move in moves { play(edit drill, move, seed) }
  expect json.try_decode<Drill>(json.encode(drill)) == drill

  // At worst 23 lengths owe five checks each, and one is asked every other round.
  drill.set_scope(:from(24), seed)
  for _ in 0..=2 * 23 * 5 {
    if is_repaired(drill) { break }
    play(edit drill, :right, seed)
  }

  expect is_repaired(drill)
}

test "the eight rounds after a miss try all four edges, and it closes by the ninth" (
  length: Length,
  seed: u32,
) {
  var drill = Drill(about("10.20.4.77/{length}", :last)), edges = Set<Edge>()
  play(edit drill, :off_by_one, seed)
  expect drill.purpose == :step(:end) and drill.round.pieces == [:next_start, :block_end]
  for _ in 0..8 {
    asked = drill.round.question
    if asked.length == length and asked.tested_edge() is some(edge) { _ = edges.add(edge) }
    play(edit drill, :right, seed)
  }

  expect edges.size == 4 and drill.learner.ladder.broken.is_empty()

  // It's sooner if a new question happens to fold the step in, which frees that step's turn.
  if is_repaired(drill) { return }
  expect drill.learner.standing(length).owes_only_closing() and drill.purpose == :check
  play(edit drill, :right, seed)
  expect is_repaired(drill)
}

test "someone who keeps missing still gets edge checks" (seed: u32) {
  var drill = Drill(), checks = 0
  for _ in 0..13 {
    if drill.purpose is :check { checks += 1 }
    play(edit drill, :off_by_one, seed)
  }

  expect checks >= 4
}

test "a step doesn't move on when the first of its pieces was wrong" {
  var drill = Drill(about("10.20.4.77/27", :last))
  drill.submit("10.20.4.79")
  drill.next(1)
  expect drill.round.pieces == [:host_bits, :block_size]
  for typed in ["4", "32"] { drill.submit(typed) }
  drill.enter(:whole(drill.round.question.answer()))
  expect drill.learner.ladder.broken.get(:size)?.stage == Stage.pieces
}

test "a malformed address changes nothing" {
  var drill = Drill(about("10.20.4.77/27", :last))
  expect drill.submit(each("10.20.4.", "10.20.4.395", "ten")) fails :not_an_address(_)
  expect drill == Drill(about("10.20.4.77/27", :last))
}

test "with one length chosen, nothing else is asked" (length: Length, seed: u32) {
  var drill = Drill()
  play(edit drill, :off_by_one, seed)
  drill.set_scope(:only(length), seed)
  for _ in 0..8 {
    expect drill.round.question.length == length
    play(edit drill, :right, seed)
  }
}

test "a question can't be skipped" {
  var drill = Drill()
  drill.next(1)
  expect drill == Drill()
}

test "an answer that was wrong or had prompts isn't timed" {
  var drill = Drill()
  drill.enter(:whole(:inside(true)), took: 1s)
  drill.next(1)
  enter_pieces(edit drill)
  drill.enter(:whole(drill.round.question.answer()), took: 1s)
  expect drill.round.is_clean() and drill.pace.typical_seconds() is none
}

// A drill in which each of these small questions has been missed, at its length.
fn after_missing(misses: [(Piece, Length)], form: Form = :lengths) -> Drill {
  var known = Learner()
  for (piece, length) in misses {
    known.record_piece(Question { ..about("10.20.4.77/{length}", :last), form }, piece, 200)
  }

  Drill { ..Drill(), learner: known }
}

test "a length that she keeps missing doesn't take another's edge checks" {
  var drill = after_missing([(:block_size, 25), (:block_size, 30)])
  for _ in 0..40 {
    play(edit drill, if drill.round.question.length == 30 { :off_by_one } else { :right }, 1)
  }

  expect drill.learner.standing(30).strength() == :weak
  expect drill.learner.standing(25).owed == [] and not drill.learner.standing(25).is_weak()
}

test "a step that she keeps missing doesn't take another's practice" {
  var drill = after_missing([(:longest_match, 27), (:fill_octet, 20)])
  for _ in 0..40 {
    play(
      edit drill,
      if drill.round.question.ask is :route(_, _) { :wrong_piece } else { :right },
      1,
    )
  }

  expect drill.learner.ladder.broken.keys() == [:specificity]
}

// A step can't be tried unaided in a question that would have another step's prompts.
fn can_be_practiced(drill: Drill, step: Step) -> Bool {
  broken = drill.learner.ladder.broken
  own = broken.get(step) else return false
  own.stage is not :trial or broken.all((other, breakout) => {
    breakout.stage is :trial
      or not other.is_needed_for(own.kind_to_practice(step), own.length, own.form)
  })
}

// Steps get one question in four, and so does the length that has waited longest.
test "however she answers, each weak length and each broken step gets its turn" (
  misses: List<(Piece, Length)>,
  form: Form,
  habits: List<Move>,
  seed: u32,
) {
  moves = habits.filter(move => move is not :rescope(_) | :switch(_)) + [:wrong_piece]

  // From /24 on there are no later octets, so those are never asked, and can't be missed.
  var drill =
    after_missing(misses.filter(miss => miss.0.step() is not :fill or miss.1 < 24), form: form)
  var length_waits = Map<Length, Int>(), step_waits = Map<Step, Int>()
  for turn in 0..120 {
    asked = drill.round.question
    for length in question.all_lengths {
      is_checked = asked.length == length
        and if drill.learner.standing(length).owed.is_empty() {
          asked.is_fair_boundary()
        } else {
          asked.tested_edge() is not none
        }

      is_waiting = drill.learner.standing(length).strength() is :weak and not is_checked
      edit waited = length_waits.get_or_insert(length, 0)
      waited = if is_waiting { waited + 1 } else { 0 }
      expect waited <= 4 * 23
    }

    for step in Step.all {
      is_waiting = can_be_practiced(drill, step) and drill.purpose != :step(step)
      edit waited = step_waits.get_or_insert(step, 0)
      waited = if is_waiting { waited + 1 } else { 0 }
      expect waited <= 4 * 9
    }

    play(edit drill, moves[turn % moves.size], seed)
  }
}

test "with all nine steps broken out and missed again, each has a turn in every 36 questions" {
  var drill = after_missing(Step.all.map(step => (step.pieces().0, 21)), form: :masks)
  play(edit drill, :wrong_piece, 1)
  for _ in 0..3 {
    var practiced = Set<Step>()
    for _ in 0..36 {
      if drill.purpose is :step(step) { _ = practiced.add(step) }
      play(edit drill, :wrong_piece, 1)
    }

    expect practiced.size == 9
  }
}

// A slip that she makes whenever she has no prompts.
table Habit      | step: Step {
  double_size    | :size
  half_size      | :size
  first_usable   | :start
  last_usable    | :end
  zeros_after    | :fill
  broadest_route | :specificity
  first_match    | :specificity
  counts_zeros   | :read
  one_mask       | :sides
}

fn reply_by(habit: Habit, asked: Question) -> Reply {
  own = asked.block()
  match (habit, asked.ask) {
    (:double_size, :last) if asked.length == 21 => :address(Block(asked.host, 20).last())
    (:half_size, :first) if asked.length == 21 => :address(Block(asked.host, 22).first)
    (:first_usable, :first) => :address(Address { bits: own.first.bits + 1 })
    (:last_usable, :last) => :address(Address { bits: own.last().bits - 1 })
    (:last_usable, :route(destination, table)) =>
      :route(routes.most_specific(table.filter(route => route.last() != destination), destination))
    (:zeros_after, :last) if asked.length < 24 => :address(Address { bits: own.last().bits - 255 })
    (:broadest_route, :route(_, _)) => :route(routes.default_route)
    (:first_match, :route(destination, table)) =>
      :route(table.first_where(route => route.holds(destination)) else routes.default_route)
    (:counts_zeros, :length) => :length(32 - asked.length)
    (:one_mask, :two_masks(other, _)) => :sides(if own.holds(other) { :both } else { :neither })
    else => asked.answer()
  }
}

test "a step isn't folded in while she still makes its slip" {
  listed = ["10.20.32.0/21", "10.20.0.0/16", "0.0.0.0/0"]
  (habit, missed) = each(
    (Habit.double_size, about("10.20.37.9/21", :last)),
    (Habit.half_size, about("10.20.37.9/21", :first)),
    (Habit.first_usable, about("10.20.37.9/21", :first)),
    (Habit.last_usable, routing("10.20.39.255", listed)),
    (Habit.zeros_after, about("10.20.37.9/21", :last)),
    (Habit.broadest_route, routing("10.20.37.9", listed)),
    (Habit.first_match, routing("10.20.37.9", [listed[1], listed[0], listed[2]])),
    (Habit.counts_zeros, with_masks(about("10.20.37.9/21", :length))),
    (Habit.one_mask, two_masks("10.20.37.9/21", "10.20.44.9/20")),
  )
  var drill = Drill(missed)
  drill.enter(:whole(reply_by(habit, missed)))
  drill.set_scope(each(Scope.only(21), Scope.from(16)), 1)
  for turn in 0..300 {
    expect drill.learner.ladder.broken.has(habit.step)
    drill.next(turn)
    enter_pieces(edit drill)
    asked = drill.round.question
    drill.enter(
      :whole(if drill.round.pieces.is_empty() { reply_by(habit, asked) } else { asked.answer() })
    )
  }
}

test "no length is solid until three clean rounds have followed its last missed question" (
  length: Length,
  moves: List<Move>,
  seed: u32,
) {
  var drill = Drill(), clean_rounds = Map<Length, Int>()
  drill.set_scope(:only(length), seed)
  for move in moves.flat_map(move => [Move.right, :right, move]) {
    if move is :rescope(scope) { drill.set_scope(scope, seed) }
    finish(edit drill, move)
    (played, asked) = (drill.round, drill.round.question)
    has_missed = played.reply != asked.answer()
      or played.numbers != played.pieces.map(piece => piece.answer(asked))
    edit run = clean_rounds.get_or_insert(asked.length, 0)
    if has_missed { run = 0 } else if move is not :guided { run += 1 }
    if drill.learner.standing(asked.length).strength() is :solid { expect run >= 3 }
    drill.next(seed + drill.number)
  }
}

test "no length is recovered by choices alone" (length: Length, seed: u32) {
  var drill = after_missing([(:block_size, length)]), closing_checks = 0
  drill.set_scope(each(Scope.only(length), Scope.from(8)), seed)
  for _ in 0..40 {
    is_typed = drill.round.question.answer() is :address(_)
    if is_typed and drill.purpose is :check { closing_checks += 1 }
    play(edit drill, if is_typed { :guided } else { :right }, seed)
    expect drill.learner.standing(length).strength() == :weak
  }

  expect closing_checks >= 10
}

test "a closing check that she never passes doesn't take another length's checks" {
  var drill = after_missing([(:block_size, 25), (:block_size, 30)])
  for _ in 0..40 {
    is_put_off = drill.round.question.length == 30 and drill.round.question.ask is :first | :last
    play(edit drill, if is_put_off { :guided } else { :right }, 1)
  }

  expect drill.learner.standing(30).owes_only_closing()
  expect not drill.learner.standing(25).is_weak()
}

// The questions of a long drill in which every answer is right.
fn many_questions(forms: Forms) -> List<Question> {
  var drill = Drill(), asked = List<Question>()
  drill.set_forms(forms, 1)
  for _ in 0..1400 {
    play(edit drill, :right, 1)
    asked.push(drill.round.question)
  }

  asked
}

test "the switch sets the form of all but routes, and Both deals about half in each" {
  (forms, least, most) =
    each((Forms.only(:lengths), 0, 0), (Forms.only(:masks), 100, 100), (Forms.both, 45, 55))
  asked = many_questions(forms)
  with_devices = asked.filter(one => one.kind() is not :route)
  expect least <= 100 * with_devices.count(one => one.form is :masks) / with_devices.size <= most
  expect asked.all(one => one.form is :lengths or one.kind() is not :mask | :route)
  expect asked.any(one => one.kind() is :length) == (most > 0)
}

test "a step's turns keep the form of its slip, and checks follow the switch" (seed: u32) {
  (slipped, chosen) = each((Form.masks, Form.lengths), (Form.lengths, Form.masks))
  var drill = Drill(Question { ..about("10.20.4.77/27", :last), form: slipped })
  drill.submit("10.20.4.127")
  drill.set_forms(:only(chosen), seed)
  drill.next(seed)
  for _ in 0..9 {
    asked = drill.round.question
    if asked.kind() is not :route {
      expect asked.form == if drill.purpose is :step(_) { slipped } else { chosen }
    }

    play(edit drill, :right, seed)
  }

  expect drill.learner.ladder.broken.is_empty()
}

test "about one new question in seven has two masks, in either form" {
  asked = many_questions(each(Forms.only(:lengths), Forms.only(:masks)))
  expect 170 < asked.count(one => one.kind() is :two_masks) < 240
}

test "the limits on waiting hold after a first miss of any kind, in either form" (
  length: Length,
  seed: u32,
) {
  var rng = random.new(seed)
  (kind, form) = each(
    (Kind.mask, Form.lengths),
    (Kind.length, Form.masks),
    (Kind.last, Form.masks),
    (Kind.two_masks, Form.lengths),
    (Kind.two_masks, Form.masks),
  )
  var drill = Drill(dealer.deal(kind, length, edit rng, form: form))
  play(edit drill, :off_by_one, seed)
  for _ in 0..8 { play(edit drill, :right, seed) }
  expect question.all_lengths.all(any_length => drill.learner.standing(any_length).owed.is_empty())

  // A step that edge checks don't use takes the ninth question for its trial.
  if drill.purpose is :step(_) { play(edit drill, :right, seed) }
  play(edit drill, :right, seed)
  expect is_repaired(drill)
}
