import ./examples { about, cidr, finished_round, get_right, ip, record, routing, two_masks }
import ./question { Ask, Sides }

test "a miss breaks out its own step, and weakens its own length" {
  var learner = Learner()
  record(edit learner, about("10.20.4.77/27", :last), :address(ip("10.20.4.96")))
  expect learner.ladder.broken.keys() == [:end]
  expect learner.standing(27).strength() == :weak
  expect learner.standing(28).strength() == :untried
}

test "a misjudged route weakens that route's length" {
  var learner = Learner()
  question = routing("10.20.4.100", ["10.20.4.64/27", "10.20.4.112/28", "0.0.0.0/0"])
  record(edit learner, question, :route(cidr("10.20.4.112/28")))
  expect learner.standing(28).strength() == :weak
  expect learner.standing(27).strength() == :untried
}

test "a right answer after a wrong small one earns nothing" {
  question = about("10.20.4.77/27", :neighbor(ip("10.20.4.96")))
  var learner = Learner(), played = Round(question, [:block_size])
  _ = played.accept(:number(16))
  learner.record_piece(question, :block_size, 16)
  before = learner
  _ = played.accept(:whole(:inside(false)))
  learner.record_round(played)
  expect learner == before
}

test "only the latest mistakes are kept, newest first" {
  var learner = Learner()
  for octet in 0..60 {
    record(edit learner, about("10.20.4.77/27", :last), :address(ip("1.1.1.{octet}")))
  }

  expect learner.mistakes.size == 50 and learner.mistakes[0].reply == :address(ip("1.1.1.59"))
}

test "each slip breaks out the step that it belongs to" {
  (ask, typed, names) = each(
    (Ask.mask, "255.255.255.240", "octet"),
    (Ask.mask, "255.255.248.0", "size"),
    (Ask.mask, "255.255.241.0", "mask"),
    (Ask.mask, "0.0.15.255", "mask"),
    (Ask.first, "10.20.47.255", "start"),
    (Ask.first, "10.20.32.1", "start"),
    (Ask.first, "10.20.48.0", "start"),
    (Ask.last, "10.20.32.0", "end"),
    (Ask.last, "10.20.47.0", "fill"),
    (Ask.last, "10.21.47.255", ""),
    (Ask.last, "1.2.3.4", ""),
  )
  var learner = Learner()
  record(edit learner, about("10.20.37.9/20", ask), :address(ip(typed)))
  expect learner.ladder.broken.keys().map(step => step.name).join(" ") == names
}

test "a missed route restarts the run at the length for which it was dealt" {
  listed = ["10.20.0.0/16", "10.20.4.64/27", "10.20.4.80/28", "0.0.0.0/0"].map(route => cidr(route))
  dealt = about("10.20.4.77/27", :route(ip("10.20.4.77"), listed))
  clean = finished_round(about("10.20.4.77/27", :last), :address(ip("10.20.4.95")))
  var learner = Learner()

  // With three behind her, /27 is solid before the miss.
  for _ in 0..each(2, 3) { learner.record_round(clean) }
  record(edit learner, dealt, :route(cidr("10.20.4.80/28")))
  expect learner.standing(28).strength() == :weak
  expect question.all_lengths.sum(length => learner.standing(length).missed) == 1
  for _ in 0..3 {
    expect learner.standing(27).strength() == :learning
    learner.record_round(clean)
  }

  expect learner.standing(27).strength() == :solid
}

test "between two masks, the misjudged length is weak, and the first's run restarts" {
  (given, weak, first_run, second_run) =
    each((Sides.both, 27, 0, 0), (Sides.neither, 24, 0, 1), (Sides.only_second, 24, 0, 1))
  var learner = Learner()
  for length in [24, 27] { get_right(edit learner, about("10.20.4.77/{length}", :mask)) }

  record(edit learner, two_masks("10.20.4.77/24", "10.20.4.98/27"), :sides(given))
  expect question.all_lengths.filter(length => learner.standing(length).is_weak()) == [weak]
  expect (learner.standing(24).run, learner.standing(27).run) == (first_run, second_run)
  expect learner.ladder.broken.get(:sides)?.length == weak
}

test "a right answer about two masks settles no edge, and credits only the first length" {
  var learner = Learner()
  record(edit learner, about("10.20.4.77/27", :last), :address(ip("1.2.3.4")))
  record(edit learner, two_masks("10.20.4.77/27", "10.20.4.96/24"), :sides(:only_second))
  expect learner.standing(27).right == 1 and learner.standing(27).owed == Edge.all
  expect learner.standing(24) == Standing()
}
