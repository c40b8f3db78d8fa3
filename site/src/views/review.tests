// The verdict on a whole answer: its words, its bits and its number line.
import test_tabs { BrowserTab, css }
import ../helpers { answer, open_at }
import ../rules/examples { about, ip, routing }
import ../rules/question { Ask }

with test_tabs

// The bits of one row that have this class, run together.
fn bits_in(tab: BrowserTab, row: Int, class: Str = "") -> Text {
  tab.texts(css(".bit-row:nth-child({row}) .bit{class}")).join("")
}

test "a wrong boundary is lined up under the right one, with its wrong bits marked" {
  tab = open_at(about("10.20.4.77/27", :last))
  answer(tab, "10.20.4.96")
  expect tab.texts(css(".bit-row .label")) == ["Device", "Answer", "Yours"]
  expect bits_in(tab, 1) == "00001010000101000000010001001101"
  expect bits_in(tab, 2) == "00001010000101000000010001011111"
  expect bits_in(tab, 3) == "00001010000101000000010001100000"
  expect bits_in(tab, 3, ".network") == "000010100001010000000100011"
  expect bits_in(tab, 3, ".marked") == "100000" and tab.is_visible("6 wrong bits")
  expect tab.is_visible("The block runs from 10.20.4.64 to 10.20.4.95.")
}

test "a wrong bit is marked in its own column, whichever octet it's in" {
  tab = open_at(about("192.168.4.77/27", :first))
  answer(tab, "64.169.36.66")
  marked = [1, 2, 3, 4].flat_map(octet => [1, 2, 3, 4, 5, 6, 7, 8].map(place => {
    // An octet's first child is its decimal value.
    tab.count(css(".tone-wrong .octet:nth-child({octet}) .marked:nth-child({place + 1})"))
  }))

  expect bits_in(tab, 2) == "11000000101010000000010001000000"
  expect bits_in(tab, 3) == "01000000101010010010010001000010"
  expect marked.map(count => "{count}").join("") == "10000000000000010010000000000010"
  expect tab.is_visible("4 wrong bits")
}

test "a wrong mask is lined up under the right one" {
  tab = open_at(about("10.20.4.77/27", :mask))
  answer(tab, "255.255.255.248")
  expect tab.texts(css(".bit-row .label")) == ["Answer", "Yours"]
  expect bits_in(tab, 1) == "11111111111111111111111111100000"
  expect bits_in(tab, 2) == "11111111111111111111111111111000"
  expect bits_in(tab, 2, ".marked") == "11"
}

test "for two devices, only the network bits that differ are marked" {
  tab = open_at(about("10.20.4.77/27", :neighbor(ip("10.20.4.98"))))
  tab.click("Yes")
  expect tab.is_visible("Not quite: probably wrong block size")
  expect tab.is_visible("They share 26 leading bits, but would need 27 to be in one /27.")
  expect bits_in(tab, 1) == "00001010000101000000010001001101"
  expect bits_in(tab, 2) == "00001010000101000000010001100010"
  expect bits_in(tab, 2, ".marked") == "1" and bits_in(tab, 2, ".marked.cut") == "1"
}

test "each route says whether it matches" {
  tab = open_at(routing("10.20.4.96", ["10.20.4.64/27", "10.20.4.0/24", "0.0.0.0/0"]))
  tab.click("10.20.4.64/27")
  expect tab.texts(css(".bit-row strong")) == ["Packet", "/27 · yours", "/24", "/0"]
  expect tab.texts(css(".bit-row small")) == ["no match", "longest match", "matches"]
  expect tab.count(css(".bit.marked")) == 1 and bits_in(tab, 2, ".marked") == "0"
  expect bits_in(tab, 1) == "00001010000101000000010001100000"
  expect bits_in(tab, 2, ".network") == "000010100001010000000100010"
}

test "the verdict names the slip, with its numbers" {
  (ask, typed, name, detail) = each(
    (
      Ask.last,
      "10.20.39.255",
      "wrong block size",
      "/21 block, which has 2,048 addresses. A /20 has 4,096",
    ),
    (Ask.last, "10.20.48.0", "off by one", "ends exactly at 10.20.47.255,"),
    (Ask.first, "10.20.32.1", "off by one", "starts exactly at 10.20.32.0,"),
    (Ask.first, "10.20.47.255", "wrong end", "That’s the block’s last address."),
    (Ask.last, "10.20.47.0", "unfinished octets", "The 3rd octet is right."),
    (Ask.mask, "255.255.255.240", "wrong octet", "the 4th octet. A /20 is worked in the 3rd"),
  )
  tab = open_at(about("10.20.37.9/20", ask))
  answer(tab, typed)
  expect tab.is_visible("Not quite: {name}") and tab.has_text(css("#verdict"), detail)
}

test "an edge of the block next door is a wrong block" {
  tab = open_at(about("10.20.4.77/27", :first))
  answer(tab, "10.20.4.96")
  expect tab.texts(css("#verdict > *")) == [
    "Not quite: wrong block",
    "That’s an edge of a /27 block, but not of the one that holds the device.",
  ]
  expect tab.count(css(".bit.marked")) == 1 and tab.is_visible("1 wrong bit")
  expect tab.texts(css(".broken .name")) == ["Lower edge"]
  expect tab.texts(css(".tile.is-weak")) == ["27"]
}

test "at /24 the block next door is a miscopy, and only edge checks are promised" {
  tab = open_at(about("10.20.4.77/24", :first))
  answer(tab, "10.20.5.0")
  expect tab.is_visible("Not quite: miscopied octet") and tab.count(css(".broken")) == 0
  expect tab.texts(css(".tile.is-weak")) == ["24"]
  expect tab.texts(css(".question > :last-child"))
    == ["Coming up: addresses just inside and just outside /24 blocks."]
}

test "a missed small question is worked, and compared in binary too" {
  tab = open_at(about("10.20.4.77/27", :mask))
  tab.click("Walk me through it")
  for number in [3, 4, 3, 32, 3, 240] { answer(tab, "{number}") }
  expect tab.texts(css(".working")) == [
    "The network takes 3 of this octet’s 8 bits, which leaves 5.",
    "Take the block size from 256: 256 − 32 = 224.",
  ]
  expect tab.texts(css(".octet-pair .bit")).join("") == "1110000011110000"
  expect tab.count(css(".bit.marked")) == 1
}

test "the number line shows the real block, and the one that the answer had in mind" {
  tab = open_at(about("10.20.4.77/27", :last))
  answer(tab, "10.20.4.79")
  expect tab.texts(css(".block span")) == [".32", ".63", ".64", ".95", ".96", ".127"]
  expect tab.texts(css(".block.own span")) == [".64", ".95"]
  expect tab.texts(css(".pin")) == ["Device .77", "Yours .79"]
  expect tab.attribute(css(".above .stem"), "style") == "left: 47.5%;"
  expect tab.attribute(css(".below .stem"), "style") == "left: 49.5%;"
  expect tab.attribute(css(".imagined"), "style") == "left: 34%; width: 16%;"
}

test "an answer that is off the number line points the way" {
  tab = open_at(about("10.20.4.77/27", :last))
  answer(tab, "255.255.255.255")
  expect tab.texts(css(".pin")) == ["Device .77", "Yours 255.255.255.255 →"]
}

test "an answer that is before the number line points back" {
  tab = open_at(about("10.20.4.77/27", :first))
  answer(tab, "10.2.4.64")
  expect tab.texts(css(".review .legend span")).last() == "3 wrong bits"
  expect tab.texts(css(".pin")) == ["Device .77", "← Yours 10.2.4.64"]
}

test "a mask is explained, and has no number line" {
  tab = open_at(about("10.20.4.77/27", :mask))
  answer(tab, "255.255.255.224")
  expect tab.is_visible("27 ones and then 5 zeros make 255.255.255.224.")
  expect tab.count(css(".ruler")) == 0
}

test "a block that was imagined too small is drawn round the first device" {
  tab = open_at(about("10.20.4.90/27", :neighbor(ip("10.20.4.66"))))
  tab.click("No")
  expect tab.attribute(css(".imagined"), "style") == "left: 50%; width: 16%;"
}

test "among routes, the number line shows the one that was misjudged" {
  tab = open_at(routing("10.20.4.100", ["10.20.4.64/27", "10.20.4.112/28", "0.0.0.0/0"]))
  tab.click("10.20.4.112/28")
  expect tab.has_text(css("#verdict"), "would match as a /27, with 32 addresses. A /28 has 16")
  expect tab.texts(css(".block.own span")) == [".112", ".127"]
}

test "unfinished octets are explained with the bits that they should have had" {
  (ask, typed, advice) = each(
    (Ask.first, "10.20.32.9", "first address, every host bit is 0"),
    (Ask.last, "10.20.47.9", "last, every host bit is 1"),
  )
  tab = open_at(about("10.20.37.9/20", ask))
  answer(tab, typed)
  expect tab.is_visible("Not quite: unfinished octets") and tab.has_text(css("#verdict"), advice)
}

test "only one wrong octet among the copied ones is called a miscopy" {
  (length, typed, name) = each(
    (24, "255.255.255.0", "no familiar pattern"),
    (24, "0.0.0.0", "no familiar pattern"),
    (8, "255.0.0.0", "no familiar pattern"),
    (8, "0.0.0.0", "no familiar pattern"),
    (8, "11.0.0.0", "miscopied octet"),
    (27, "10.2.4.64", "miscopied octet"),
    (27, "10.4.20.64", "no familiar pattern"),
  )
  tab = open_at(about("10.20.4.77/{length}", :first))
  answer(tab, typed)
  expect tab.is_visible("Not quite: {name}")
  expect tab.has_text(css("#verdict"), "Your arithmetic is right") == (name == "miscopied octet")
  expect tab.texts(css(".tile.is-weak")) == ["{length}"] and tab.count(css(".broken")) == 0
}

test "a wrong No isn't put down to a far-fetched length" {
  (length, other, detail, steps) = each(
    (24, "10.20.4.76", "doesn’t look like a slip in any one step", 0),
    (24, "10.20.4.79", "doesn’t look like a slip in any one step", 0),
    (24, "10.20.4.90", "That fits a /28 block", 1),
    (30, "10.20.4.78", "That fits a /31 block", 1),
  )
  tab = open_at(about("10.20.4.77/{length}", :neighbor(ip(other))))
  tab.click("No")
  expect tab.has_text(css("#verdict"), detail) and tab.count(css(".broken")) == steps
  expect tab.is_visible("Not quite: no familiar pattern") == (steps == 0)
}
