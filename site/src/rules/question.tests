import ./examples { about, cidr, ip, routing, two_masks }

test "each kind of question has its answer" {
  pump = "10.20.37.9/20"
  expect about(pump, :mask).answer() == :address(ip("255.255.240.0"))
  expect about(pump, :first).answer() == :address(ip("10.20.32.0"))
  expect about(pump, :last).answer() == :address(ip("10.20.47.255"))
  expect about(pump, :neighbor(ip("10.20.47.255"))).answer() == :inside(true)
  expect about(pump, :neighbor(ip("10.20.48.0"))).answer() == :inside(false)
  expect routing("10.20.48.0", [pump, "10.20.0.0/16"]).answer() == :route(cidr("10.20.0.0/16"))
}

test "each of two devices goes by its own mask" {
  expect two_masks("10.20.4.77/24", "10.20.4.98/27").answer() == :sides(:only_first)
  expect two_masks("10.20.4.77/27", "10.20.4.96/24").answer() == :sides(:only_second)
  expect two_masks("10.20.4.77/26", "10.20.4.90/27").answer() == :sides(:both)
  expect two_masks("10.20.37.9/21", "10.20.50.20/20").answer() == :sides(:neither)
}

test "only an address that is exactly at an edge tests it" {
  expect about("10.20.4.77/27", :neighbor(ip("10.20.4.63"))).tested_edge() == Edge.before
  expect about("10.20.4.77/27", :neighbor(ip("10.20.4.62"))).tested_edge() is none
  expect routing("10.20.4.95", ["10.20.4.64/27"]).tested_edge() == Edge.last
  expect about("10.20.4.77/27", :last).tested_edge() is none
  expect two_masks("10.20.4.77/27", "10.20.4.96/24").tested_edge() is none
}

test "a boundary is fair unless another length gives it, or its last octet can be copied" {
  expect about("10.20.4.77/27", :last).is_fair_boundary()
  expect about("10.20.4.117/27", :first).is_fair_boundary()
  expect not about("10.20.4.77/27", :first).is_fair_boundary()
  expect about("10.20.37.9/20", :last).is_fair_boundary()
  expect not about("10.20.37.255/20", :last).is_fair_boundary()
  expect not about("10.20.4.77/27", :mask).is_fair_boundary()
}
