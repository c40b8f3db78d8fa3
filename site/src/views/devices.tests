// How a question's addresses are shown.
import test_tabs { css }
import ../helpers { open_at }
import ../rules/examples { about, ip }

with test_tabs

test "an address that no device could have is shown as a line from a log" {
  tab = open_at(about("10.20.4.77/27", :neighbor(ip("10.20.4.95"))))
  expect tab.texts(css(".plate small")) == ["Infusion pump", "In the firewall log"]
  tab.click("Yes")
  expect tab.is_visible("Right")
}
