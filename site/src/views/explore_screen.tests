import test_tabs { BrowserTab, css, open_tab }
import ../helpers { open_at }
import ../rules/examples { about }

with test_tabs

fn explore() -> BrowserTab {
  tab = open_tab("/")
  tab.click("Explore")
  tab
}

fn rows(tab: BrowserTab) -> List<Text> {
  tab.texts(css(".result .decimal")).chunks(4).map(octets => octets.join("."))
}

test "the result follows the slider" {
  tab = explore()
  expect tab.is_visible("Different subnets")
  expect rows(tab)
    == ["172.18.37.9", "172.18.48.20", "255.255.240.0", "172.18.32.0", "172.18.47.255"]
  expect tab.texts(css(".method strong")) == ["3", "16", "32", "47"]
  expect tab.texts(css(".method .hint")) == [
    "20 = 2 × 8 + 4, so the host bits begin in octet 3.",
    "Each host bit doubles it. This octet has 4, which gives 16.",
    "2 × 16 = 32, and 48 would be too far.",
    "The start counts as one of the 16, so 32 + 16 − 1 = 47.",
  ]
  tab.type("Prefix length", "19")
  expect tab.is_visible("Same subnet")
  expect tab.texts(css(".method strong")) == ["3", "32", "32", "63"]
}

test "the other address jumps to each edge" {
  tab = explore()
  for (button, at, verdict) in [
    ("Just before", "172.18.31.255", "Different subnets"),
    ("First", "172.18.32.0", "Same subnet"),
    ("Last", "172.18.47.255", "Same subnet"),
    ("Just after", "172.18.48.0", "Different subnets"),
  ] {
    tab.click(button)
    expect tab.value("Other address") == at and tab.is_visible(verdict)
  }
}

test "the ends of the address space have nothing beyond them" {
  tab = explore()
  tab.type("Device", "255.255.255.255")
  expect tab.is_disabled("Just after") and tab.count(css(".result .block")) == 2
  tab.type("Device", "0.0.0.0")
  expect tab.is_disabled("Just before")
}

test "a malformed address shows no verdict" {
  tab = explore()
  tab.type("Device", "172.18.370.9")
  expect tab.is_visible("The 3rd octet is over 255.") and rows(tab) == []
}

test "different masks show both views, and a blank second mask follows the first" {
  tab = explore()
  tab.type("Device", "10.20.4.77")
  tab.type("First mask", "255.255.255.0")
  tab.type("Other address", "10.20.4.98")
  tab.type("Second mask", each("/27", "27", " 255.255.255.224 "))
  expect tab.is_visible("Only the first sees the other as local")
  expect tab.texts(css(".result h4")) == [
    "The first would send directly: 10.20.4.98 is inside 10.20.4.0/24.",
    "The second would send to its gateway: 10.20.4.77 is outside 10.20.4.96/27.",
  ]
  for (length, verdict) in [
    ("28", "Neither sees the other as local"),
    ("27", "Different subnets"),
  ] {
    tab.type("Prefix length", length)
    expect tab.is_visible(verdict)
  }

  tab.type("Second mask", "/26")
  expect tab.is_visible("Only the second sees the other as local")
  tab.type("First mask", "/24")
  expect tab.is_visible("Both see the other as local")
  tab.type("Second mask", "")
  expect tab.is_visible("Same subnet") and tab.count(css(".result h4")) == 0
}

test "the first mask and the slider follow each other" {
  tab = explore()
  tab.type("First mask", "255.255.255.192")
  expect tab.value("Prefix length") == "26" and rows(tab)[2] == "255.255.255.192"
  tab.type("Prefix length", "19")
  expect tab.value("First mask") == "255.255.224.0"
  tab.type("First mask", "/7")
  expect tab.value("Prefix length") == "19" and tab.is_disabled("Just after")
  tab.type("Prefix length", "21")
  expect tab.value("First mask") == "/21" and rows(tab)[2] == "255.255.248.0"
}

test "any other mask is refused with its reason, and shows no verdict" {
  tab = explore()
  field = each("First mask", "Second mask")
  for (typed, reason) in [
    ("255.255.255.223", "This has a gap. A mask is an unbroken run of ones and then zeros."),
    ("255.255.255.254", "This is outside /8 to /30."),
    ("/7", "This is outside /8 to /30."),
    ("/33", "Type a dotted mask, or a length from /8 to /30."),
    ("255.255.0", "A mask has four parts with dots between them, and this has 3."),
    ("255.256.0.0", "The 2nd octet is over 255."),
  ] {
    tab.type(field, typed)
    expect tab.texts(css(".controls .warning")) == [reason] and rows(tab) == []
  }
}

test "a pasted mask that has a length too is refused, and the slider stays" {
  tab = explore()
  tab.press_in("First mask", "ctrl+a")
  tab.paste("First mask", "255.255.255.0/24")
  expect tab.value("First mask") == "255.255.255.0/24"
  expect tab.texts(css(".controls .warning")) == ["Give a dotted mask or a length, and not both."]
  expect tab.value("Prefix length") == "20"
  expect tab.texts(css(".result > *")) == ["The bits will show once both masks can be read."]
}

test "the drill's keys do nothing here" {
  tab = explore()
  tab.press("y")
  expect tab.stored(:local, "subnets") is none
}

test "a half-typed answer is still there after a visit" {
  tab = open_at(about("10.20.4.77/27", :last))
  tab.type("Broadcast address", "10.20.")
  tab.click("Explore")
  expect not tab.is_visible("Broadcast address")
  tab.click("Drill")
  expect tab.value("Broadcast address") == "10.20."
}
