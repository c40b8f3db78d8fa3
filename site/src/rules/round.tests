import ./examples { about, ip }
import ./question { Ask }

test "the small questions come first, and nothing is answered twice" {
  var round = Round(about("10.20.4.77/27", :last), [:block_size])
  right = Entry.whole(:address(ip("10.20.4.95")))
  expect not round.accept(right)
  expect round.accept(:number(32))
  expect not round.accept(:number(32))
  expect round.accept(right)
  expect not round.accept(right)
  expect round.is_clean()
}

test "text is read as whatever the round is waiting for" {
  question = about("10.20.4.77/27", :last)
  expect Round(question, []).read(" 10.20.4.95 ") == :whole(:address(ip("10.20.4.95")))
  expect Round(question, []).read("95") fails :not_an_address(:octet_count(1))
  expect Round(question, [:block_size]).read("256") == :number(256)
  expect Round(question, [:block_size]).read(each("", "257", "-1", "3 2")) fails :not_a_small_number
}

test "a walk-through keeps what has been answered, and doesn't ask it again" {
  var round = Round(about("10.20.4.77/27", :mask), [:host_bits, :block_size])
  expect round.accept(:number(5))
  round.walk_through()
  round.walk_through()
  expect round.pieces
    == [:host_bits, :full_octets, :cut_octet, :block_size, :network_bits, :mask_octet]
}

test "one wrong small answer spoils a round, wherever it comes" {
  (numbers, is_clean) = each(([5, 32], true), ([4, 32], false), ([5, 16], false), ([32, 5], false))
  var round = Round(about("10.20.4.77/27", :last), [:host_bits, :block_size])
  for number in numbers { expect round.accept(:number(number)) }
  expect not round.is_clean()
  expect round.accept(:whole(:address(ip("10.20.4.95"))))
  expect round.is_clean() == is_clean
}

test "typing is awaited for a small question or a typed whole one, and never after the answer" {
  (ask, is_typed) = each((Ask.mask, true), (Ask.last, true), (Ask.neighbor(ip("10.20.4.1")), false))
  var round = Round(about("10.20.4.77/27", ask), [:block_size])
  expect round.awaits_typing() and round.accept(:number(32))
  expect round.awaits_typing() == is_typed
  expect round.accept(:whole(round.question.answer())) and not round.awaits_typing()
}
