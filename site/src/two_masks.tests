// Two devices with different masks, from the page.
import test_tabs { BrowserTab, css }
import ./helpers { answer, open_at, open_with, reopen_miss }
import ./rules/examples { about, ip, record, two_masks, with_masks }
import ./rules/learner { Learner }

with test_tabs

fn open_one_sided() -> BrowserTab {
  open_at(with_masks(two_masks("10.20.4.77/24", "10.20.4.98/27")))
}

test "the verdict draws both blocks, and says where each device would send" {
  tab = open_one_sided()
  expect tab.texts(css(".plate .mask")) == ["Mask 255.255.255.0", "Mask 255.255.255.224"]
  tab.press("2")
  expect tab.is_visible("Right")
    and tab.is_visible("255.255.255.0 is /24, and 255.255.255.224 is /27.")
  expect tab.texts(css(".device-view h4")) == [
    "The first would send directly: 10.20.4.98 is inside 10.20.4.0/24.",
    "The second would send to its gateway: 10.20.4.77 is outside 10.20.4.96/27.",
  ]
  expect tab.texts(css(".block.own span")) == [".4.0", ".4.255", ".96", ".127"]
  expect tab.count(css(".device-view:first-child .bit.marked")) == 0
  expect tab.count(css(".device-view:last-child .bit.marked")) == 1
}

test "the verdict names the right choice, and on a miss the one that she chose" {
  (first, second, right) = each(
    ("10.20.4.77/24", "10.20.4.98/25", "Both"),
    ("10.20.4.77/24", "10.20.4.98/27", "Only the first"),
    ("10.20.4.77/27", "10.20.4.98/24", "Only the second"),
    ("10.20.4.77/28", "10.20.4.98/27", "Neither"),
  )
  chosen = each("Both", "Only the first", "Only the second", "Neither")
  tab = open_at(two_masks(first, second))
  tab.click(css(".choice", showing: chosen))
  if chosen == right {
    expect tab.texts(css("#verdict > *")) == ["Right", "The answer is “{right}”."]
    return
  }

  line = "You chose “{chosen}”, but the answer is “{right}”."
  expect tab.texts(css("#verdict p"))[0] == line
  reopen_miss(tab)
  expect tab.texts(css("dialog #verdict p"))[0] == line
}

test "no other verdict names a choice" {
  tab = open_at(about("10.20.4.77/27", :neighbor(ip("10.20.4.98"))))
  tab.click("No")
  expect tab.texts(css("#verdict > *")) == ["Right"]
}

test "where just one sees the other, any miss is probably the other's mask" {
  (key, given, device, weak) = each(
    ("1", "Both", "second", "27"),
    ("3", "Only the second", "first", "24"),
    ("4", "Neither", "first", "24"),
  )
  tab = open_one_sided()
  tab.press(key)
  expect tab.is_visible("Not quite: probably the other’s mask")
  expect tab.is_visible("Look again at the {device} device.")
  expect tab.texts(css(".tile.is-weak")) == [weak]
    and tab.texts(css(".broken .name")) == ["Each side"]
  tab.click("Progress")
  expect tab.texts(css(".figure"))[..2] == ["0", "1"]
  expect tab.texts(css(".subjects p"))
    == ["10.20.4.77 with 255.255.255.0", "10.20.4.98 with 255.255.255.224"]
  expect tab.texts(css("tbody td"))[2..] == [given, "Only the first", "The other’s mask"]
  tab.click(css("tbody button"))
  expect tab.texts(css("dialog .plate .length")) == ["255.255.255.0", "255.255.255.224"]
  expect tab.count(css("dialog .device-view")) == 2
}

test "otherwise a miss is a wrong Yes or No from the misjudged device" {
  (first, second, given, fitted, weak, place) = each(
    ("10.20.4.77/26", "10.20.4.90/27", "Only the first", 28, "27", 2),
    ("10.20.37.9/21", "10.20.50.20/20", "Both", 19, "21", 1),
  )
  tab = open_at(two_masks(first, second))
  expect tab.texts(css(".plate strong")) == [first, second]
  tab.click(css(".choice", showing: given))
  expect tab.is_visible("Not quite: probably wrong block size")
  expect tab.has_text(css("#verdict"), "That fits a /{fitted} block")
  expect tab.texts(css(".tile.is-weak")) == [weak]
    and tab.texts(css(".broken .name")) == ["Block size"]
  expect tab.count(css(".imagined")) == 1
  expect tab.count(css(".device-view:nth-child({place}) .imagined")) == 1
}

test "missed small questions about each side are worked, and count at the first length" {
  asked = two_masks("10.20.4.77/24", "10.20.4.98/27")
  var known = Learner()
  record(edit known, asked, :sides(:neither))
  tab = open_with(known, asked, :step(:sides))
  expect tab.texts(css(".broken .name, .broken small"))
    == ["Each side", "Asked in two pieces · /24"]
  for typed in ["24", "2"] { answer(tab, typed) }
  expect tab.texts(css(".missed .line .mono")) == ["24", "26", "2", "1"]
  expect tab.texts(css(".working")) == [
    "Count 8 for each octet that matches, and go on to the first bit that differs: 3 × 8 + 2 = 26.",
    "A device sees the other as local if its own length is at most the 26 bits that they share.",
  ]
  tab.click(css(".choice", showing: "Only the first"))
  expect tab.is_visible("Right")
  expect tab.texts(css(".tile.is-weak")) == ["24"] and tab.is_visible("/27: not tried yet")

  // She began with none right, and one miss, which was listed.
  tab.click("Progress")
  expect tab.texts(css(".figure"))[..2] == ["0", "3"] and tab.count(css("tbody tr")) == 1
}
