import addr

expect parse("10.20.4.77") == Address { bits: 0x0a14044d }
expect parse("0.0.0.0").bits == 0
expect parse("255.255.255.255").bits == 0xffffffff
expect Address(10, 20, 4, 77).shared_bits(Address(10, 20, 4, 98)) == 26

test "malformed text is refused, with the reason" {
  expect parse("") fails :empty
  expect parse("10.20.4.64/27") fails :has_prefix
  expect parse("10.20.4") fails :octet_count(3)
  expect parse("10.20.4.64.") fails :octet_count(5)
  expect parse("10..4.64") fails :bad_octet(1, :missing)
  expect parse("1O.20.4.64") fails :bad_octet(0, :not_digits)
  expect parse("10.20.+4.64") fails :bad_octet(2, :not_digits)
  expect parse("10.20.4.256") fails :bad_octet(3, :too_large)
  expect parse("10.20.4.99999999999999999999999") fails :bad_octet(3, :too_large)
  expect parse("10.20.4.064") fails :bad_octet(3, :leading_zero)
}

test "an address is written as the standard library writes it" (bits: u32) {
  address = Address { bits }
  expect "{address}" == "{addr.Addr.v4(bits)}"
  expect parse("{address}") == address
}
