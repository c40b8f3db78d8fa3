import ./examples { cidr, ip }

test "the longest prefix wins, among the routes that hold the address" {
  routes = [cidr("10.20.0.0/16"), cidr("10.20.4.64/27"), cidr("10.20.4.0/24")]
  expect most_specific(routes, ip("10.20.4.95")) == cidr("10.20.4.64/27")
  expect most_specific(routes, ip("10.20.4.96")) == cidr("10.20.4.0/24")
  expect most_specific(routes, ip("10.20.5.0")) == cidr("10.20.0.0/16")
  expect most_specific(routes, ip("10.21.0.0")) == default_route
}

expect most_specific([], ip("10.20.4.95")) == default_route
