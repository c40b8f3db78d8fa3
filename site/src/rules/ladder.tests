import ./examples { about, ip, two_masks, with_masks }

fn on_trial() -> Ladder {
  Ladder {
    broken: Map.of(
      [Step.size],
      step => (step, Breakout { stage: :trial, length: 27, kind: :last }),
    ),
  }
}

test "a step is asked in pieces, then as one prompt, then not at all, and then folds in" {
  question = about("10.20.4.77/27", :last)
  var ladder = Ladder()
  expect ladder.prompts_for(question) == []
  ladder.break_out(:size, 27, :last, :lengths)
  expect ladder.prompts_for(question) == [:host_bits, :block_size]
  ladder.climb(:size, question, true)
  expect ladder.prompts_for(question) == [:block_size]
  ladder.climb(:size, question, true)
  expect ladder.prompts_for(question) == [] and ladder.broken.has(:size)
  ladder.climb(:size, question, false)
  expect ladder.broken.is_empty()
}

test "prompts come in working order, and only for steps that the question needs" {
  var ladder = Ladder()
  for step in [Step.end, :mask, :octet] { ladder.break_out(step, 27, :last, :lengths) }
  expect ladder.prompts_for(about("10.20.4.77/27", :last))
    == [:full_octets, :cut_octet, :next_start, :block_end]
}

test "a trial isn't passed with help, by a yes or no, or at another length" {
  var ladder = on_trial()
  ladder.climb(:size, about("10.20.4.77/27", :last), true)
  ladder.climb(:size, about("10.20.4.77/27", :neighbor(ip("10.20.4.1"))), false)
  ladder.climb(:size, about("10.20.4.77/24", :last), false)
  expect ladder == on_trial()
}

test "a trial isn't passed in another kind of question, or where another size gives the answer" {
  var ladder = on_trial()
  ladder.climb(:size, about("10.20.4.77/27", :mask), false)

  // The first ends where its /26 does, and the second where its /28 does.
  for device in ["10.20.4.100/27", "10.20.4.85/27"] {
    ladder.climb(:size, about(device, :last), false)
  }

  expect ladder == on_trial()
}

test "either form moves a step on, but only the one in which it last slipped folds it in" {
  plain = about("10.20.4.77/27", :last)
  (slipped, other) = each((plain, with_masks(plain)), (with_masks(plain), plain))
  var ladder = Ladder()
  for asked in [other, slipped] { ladder.break_out(:size, 27, :last, asked.form) }
  for _ in 0..2 { ladder.climb(:size, other, true) }
  ladder.climb(:size, other, false)
  expect ladder.broken.get(:size)?.stage == Stage.trial
  ladder.climb(:size, slipped, false)
  expect ladder.broken.is_empty()
}

test "reading the mask is tried in the reversed question, wherever it slipped" {
  boundary = with_masks(about("10.20.4.77/27", :last))
  var ladder = Ladder()
  ladder.break_out(:read, 27, :last, :masks)
  expect ladder.prompts_for(about("10.20.4.77/27", :last)) == []
  expect ladder.prompts_for(boundary) == [:leading_ones, :next_ones]
  for had_prompts in [true, true, false] { ladder.climb(:read, boundary, had_prompts) }
  expect ladder.broken.get(:read)?.kind_to_practice(:read) == Kind.length
  ladder.climb(:read, with_masks(about("10.20.4.77/27", :length)), false)
  expect ladder.broken.is_empty()
}

test "each side is tried only in a pair where just one sees the other" {
  var ladder = Ladder()
  ladder.break_out(:sides, 27, :two_masks, :lengths)
  for other in ["10.20.4.90/26", "10.20.9.1/24", "10.20.4.90/26", "10.20.9.1/24"] {
    ladder.climb(:sides, two_masks("10.20.4.77/27", other), false)
  }

  expect ladder.broken.get(:sides)?.stage == Stage.trial
  ladder.climb(:sides, two_masks("10.20.4.77/27", each("10.20.4.98/24", "10.20.4.90/28")), false)
  expect ladder.broken.is_empty()
}
