import ./examples { about, ip, routing, two_masks, with_masks }
import ./question { Ask }

fn fields(asked: Question, reply: Reply? = none) -> List<Text> {
  setup = setup_for(asked, reply) else panic("the question can't be opened")
  [setup.device, setup.mask, setup.other, setup.other_mask]
}

test "a second device or a logged address is the other address" {
  other = each("10.20.4.98", "10.20.4.96")
  asked = about("10.20.4.77/27", :neighbor(ip(other)))
  reply: Reply? = each(none, some(Reply.inside(true)), some(Reply.inside(false)))
  expect fields(asked, reply: reply) == ["10.20.4.77", "/27", other, ""]
}

test "the second mask is given where the two differ, in the question's form" {
  asked = two_masks("10.20.4.77/24", "10.20.4.98/27")
  expect fields(asked) == ["10.20.4.77", "/24", "10.20.4.98", "/27"]
  expect fields(with_masks(asked))
    == ["10.20.4.77", "255.255.255.0", "10.20.4.98", "255.255.255.224"]
  expect fields(two_masks("10.20.4.77/27", "10.20.4.98/27"))[3] == ""
}

test "a typed boundary is the other address only if it's a miss" {
  (ask, right, wrong) =
    each((Ask.first, "10.20.32.0", "10.20.39.255"), (Ask.last, "10.20.39.255", "255.255.248.0"))
  asked = about("10.20.37.9/21", ask)
  expect fields(asked)[2] == "10.20.37.9"
  expect fields(asked, reply: :address(ip(right)))[2] == "10.20.37.9"
  expect fields(asked, reply: :address(ip(wrong))) == ["10.20.37.9", "/21", wrong, ""]
}

test "a wrong mask or length goes in no field" {
  expect fields(about("10.20.4.77/26", :mask), reply: :address(ip("255.255.255.224")))
    == ["10.20.4.77", "/26", "10.20.4.77", ""]
  expect fields(with_masks(about("10.20.4.77/26", :length)), reply: :length(27))
    == ["10.20.4.77", "255.255.255.192", "10.20.4.77", ""]
}

test "a question about routes can't be opened" {
  expect setup_for(routing("10.20.4.70", ["10.20.4.64/27", "0.0.0.0/0"]), none) is none
}
