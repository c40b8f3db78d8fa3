import ../rules/examples { cidr, finished_round, routing }

test "practice isn't promised while another length is being drilled by itself" {
  asked = routing("10.20.4.100", ["10.20.4.64/27", "10.20.4.112/28", "0.0.0.0/0"])
  played = finished_round(asked, :route(cidr("10.20.4.112/28")))
  practice =
    "“Block size” in smaller questions, and addresses just inside and just outside /28 blocks."
  expect outlook(played, :from(24)) == "Coming up: {practice}"
  expect outlook(played, :only(27)) == "When you go back to a range: {practice}"
}
