import addr
import ./examples { cidr, ip }

expect mask(0) == ip("0.0.0.0")
expect mask(19) == ip("255.255.224.0")
expect mask(32) == ip("255.255.255.255")

test "a block's edges carry across octets" {
  block = cidr("10.20.37.9/20")
  expect "{block}" == "10.20.32.0/20" and block.size() == 4096
  expect block.address_at(:before) == ip("10.20.31.255")
  expect block.address_at(:last) == ip("10.20.47.255")
  expect block.edge_of(ip("10.20.48.0")) == Edge.after
  expect block.edge_of(ip("10.20.47.254")) is none
}

test "nothing is outside the whole address space" {
  expect cidr("0.0.0.0/0").address_at(each(Edge.before, Edge.after)) is none
}

test "blocks agree with the standard library's" (member: Address, other: Address, prefix: Prefix) {
  block = Block(member, prefix)
  net = addr.Net.new(:v4(member.bits), prefix) else panic("not a prefix length")
  expect net.first == :v4(block.first.bits)
  expect net.last() == :v4(block.last().bits)
  expect net.mask() == :v4(mask(prefix).bits)
  expect net.contains(:v4(other.bits)) == block.holds(other)
}
