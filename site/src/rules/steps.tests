import ./examples { about, ip, routing, two_masks, with_masks }
import ./question { Ask }

fn worked(question: Question) -> List<(Int, Int)> {
  Step.all.filter(step => step.is_part_of(question)).map(step => {
    (lead_up, outcome) = step.pieces()
    (lead_up.answer(question), outcome.answer(question))
  })
}

expect worked(about("10.20.4.77/27", :mask)) == [(3, 4), (5, 32), (3, 224)]

expect worked(about("10.20.4.77/27", :neighbor(ip("10.20.4.1"))))
  == [(3, 4), (5, 32), (2, 64), (96, 95)]

expect worked(about("10.20.37.9/21", :first)) == [(2, 3), (3, 8), (4, 32), (0, 0)]
expect worked(about("10.20.37.9/21", :last)) == [(2, 3), (3, 8), (4, 32), (40, 39), (1, 255)]

// A prefix that ends on a dot leaves the whole of the next octet as one block.
expect worked(about("10.20.4.77/24", :last)) == [(3, 4), (8, 256), (0, 0), (256, 255)]

test "in mask form the mask is read first, and the reversed question has no other step" {
  expect worked(with_masks(about("10.20.37.9/21", :length))) == [(16, 5)]
  expect worked(with_masks(about("10.20.37.9/24", :length))) == [(24, 0)]
  plain = about("10.20.37.9/21", each(Ask.first, :last, :neighbor(ip("10.20.4.1"))))
  expect worked(with_masks(plain)) == [(16, 5)] + worked(plain)
}

test "two masks take the first device's steps for the same subnet, and then each side" {
  expect worked(two_masks("10.20.4.77/24", "10.20.4.98/27"))
    == worked(about("10.20.4.77/24", :neighbor(ip("10.20.4.98")))) + [(26, 1)]
  expect worked(two_masks("10.20.4.77/26", "10.20.4.90/27")).last() == (27, 2)
  expect worked(two_masks("10.20.37.9/21", "10.20.50.20/20")).last() == (19, 0)
}

test "the default route is counted among those that match" {
  question = routing("10.20.4.96", ["10.20.4.64/27", "10.20.0.0/16", "0.0.0.0/0"])
  expect worked(question) == [(3, 4), (5, 32), (96, 95), (2, 16)]
}
