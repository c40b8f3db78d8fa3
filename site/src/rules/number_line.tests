import ./examples { cidr, ip }

expect position(cidr("10.20.4.64/27"), ip("10.20.4.95")) == 65.5
expect position(cidr("10.20.4.64/27"), ip("10.20.4.96")) == 68.5
expect position(cidr("10.20.4.64/27"), ip(each("10.20.4.31", "10.20.4.128"))) is none

expect extent(cidr("10.20.4.64/27"), cidr("10.20.4.80/28")) == (50.0, 66.0)
expect extent(cidr("10.20.4.64/27"), cidr("10.20.4.0/24")) == (0.0, 100.0)

expect short_name(cidr("10.20.4.64/27"), ip("10.20.4.95")) == ".95"
expect short_name(cidr("10.20.4.224/27"), ip("10.20.5.0")) == ".5.0"
expect short_name(cidr("10.0.0.0/8"), ip("11.0.0.0")) == "11.0.0.0"

expect blocks_around(cidr("0.0.0.0/1")) == [cidr("0.0.0.0/1"), cidr("128.0.0.0/1")]
