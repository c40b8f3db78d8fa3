// Other page tests take the right answer from the saved question. These work it out as she would,
// from the words and numbers on the screen, by arithmetic that shares nothing with the rules.
import random
import test_tabs { BrowserTab, css }
import ../helpers { answer, open_at, saved }
import ../rules/block { Edge }
import ../rules/dealer
import ../rules/examples { about, ip }
import ../rules/question { Ask, Form, Kind, Question }

with test_tabs

fn whole_number(text: Str) -> Int { text.to_int() else panic("not a number") }

fn number_of(dotted: Str) -> Int {
  var number = 0
  for octet in dotted.split('.') { number = 256 * number + whole_number(octet) }
  number
}

fn dotted(number: Int) -> Text {
  [3, 2, 1, 0].map(place => "{number / 256.pow(place) % 256}").join(".")
}

// An address with a prefix length, such as 10.20.4.77/27.
data Subnet { member: Int, length: Int }

fn Subnet.new(text: Str) -> Subnet {
  (member, length) = text.cut('/')
  Subnet { member: number_of(member), length: whole_number(length else panic("no length")) }
}

fn Subnet.size(self) -> Int { 2.pow(32 - @length) }
fn Subnet.start(self) -> Int { @member / @size() * @size() }
fn Subnet.has(self, address: Int) -> Bool { @start() <= address < @start() + @size() }

fn mask_of(length: Int) -> Text { dotted(2.pow(32) - 2.pow(32 - length)) }

fn length_of(mask: Str) -> Int {
  for length in 0..=32 {
    if mask_of(length) == mask { return length }
  }

  panic("not a mask")
}

// What each plate says, with a dotted mask turned into a length.
fn plates(tab: BrowserTab) -> List<Text> {
  var shown = tab.texts(css(".plate strong"))
  for index, mask in tab.texts(css(".mask .length")) { shown[index] += "/{length_of(mask)}" }
  shown
}

// Every small question that could be asked about this device, with its answer.
fn small_answers(device: Subnet, is_last: Bool) -> List<(Text, Int)> {
  (length, full, extra) = (device.length, device.length / 8, device.length % 8)
  ordinal = ["1st", "2nd", "3rd", "4th"][full]
  (size, value) = (2.pow(8 - extra), device.member / 256.pow(3 - full) % 256)
  start = value - value % size
  (end, bit) = if is_last { ("last", 1) } else { ("first", 0) }
  [
    ("How many bits do the leading 255s of {mask_of(length)} make?", 8 * full),
    ("In {mask_of(length)}, how many ones does the octet after the 255s have?", extra),
    ("How many whole octets do {length} network bits fill?", full),
    ("In which octet, from 1 to 4, do the host bits of a /{length} begin?", full + 1),
    ("How many host bits does a /{length} leave in the {ordinal} octet?", 8 - extra),
    ("How many values of the {ordinal} octet does one /{length} block span?", size),
    ("How many of a /{length}’s network bits fall in the {ordinal} octet?", extra),
    ("What is the {ordinal} octet of a /{length} mask?", 256 - size),
    ("How many whole blocks of {size} fit into {value}?", value / size),
    ("With blocks of {size}, at what value does the one that holds {value} start?", start),
    ("A block of {size} starts at {start}. What is the first number past its end?", start + size),
    ("What is the last value inside a block of {size} that starts at {start}?", start + size - 1),
    ("In a block’s {end} address, is each host bit 0 or 1?", bit),
    ("In a /{length} block’s {end} address, what is each octet after the {ordinal}?", 255 * bit),
  ]
}

// The small questions ahead of a choice of routes are about one of those that are listed.
fn small_route_answers(tab: BrowserTab) -> List<(Text, Int)> {
  listed = tab.texts(css(".table li")).map(route => Subnet(route))
  matching = listed.filter(route => route.has(number_of(plates(tab)[0])))
  longest = matching.map(route => route.length).max() else panic("no route matches")
  listed.filter(route => route.length > 0).flat_map(route => small_answers(route, false)) + [
    ("How many of these routes hold the address?", matching.size),
    ("Of the routes that hold the address, what is the longest prefix length?", longest),
  ]
}

// Whether the first device sees the second as local, and the other way round.
fn views(tab: BrowserTab) -> List<Bool> {
  (first, second) = (Subnet(plates(tab)[0]), Subnet(plates(tab)[1]))
  [first.has(second.member), second.has(first.member)]
}

fn small_pair_answers(tab: BrowserTab) -> List<(Text, Int)> {
  (first, second) = (Subnet(plates(tab)[0]), Subnet(plates(tab)[1]))
  var shared = 32
  while not Subnet { ..first, length: shared }.has(second.member) { shared -= 1 }
  small_answers(first, false).map(entry => ("For the first device: {entry.0}", entry.1)) + [
    ("How many leading bits do the two addresses share?", shared),
    ("How many of the two see the other as local?", views(tab).count(sees => sees)),
  ]
}

fn work_small_questions(tab: BrowserTab) {
  title = tab.texts(css("#question"))[0]
  for _ in 0..14 {
    label = tab.texts(css(".open label")).first() else return
    known = if title.starts_with("Which route") {
      small_route_answers(tab)
    } else if title.ends_with("as local?") {
      small_pair_answers(tab)
    } else {
      small_answers(Subnet(plates(tab)[0]), title.contains("last address"))
    }

    (_, number) = known.first_where(entry => entry.0 == label) else panic("an unknown question")
    answer(tab, "{number}")
  }
}

fn work_whole_question(tab: BrowserTab) {
  (title, shown) = (tab.texts(css("#question"))[0], plates(tab))
  if title == "Which route matches most specifically?" {
    listed = tab.texts(css(".choice .mono"))
    matching = listed.filter(route => Subnet(route).has(number_of(shown[0])))
    best = matching.max_by(route => Subnet(route).length) else panic("no route matches")
    tab.click(css(".choice .mono", text: best))
    return
  }

  if title == "Which of these sees the other as local?" {
    tab.click(css(".choice", showing: match views(tab) {
      [true, true] => "Both"
      [true, false] => "Only the first"
      [false, true] => "Only the second"
      else => "Neither"
    }))

    return
  }

  device = Subnet(shown[0])
  if title == "What is the first address of this device’s block?" {
    tab.type("Network address", dotted(device.start()))
  } else if title == "What is the last address of this device’s block?" {
    tab.type("Broadcast address", dotted(device.start() + device.size() - 1))
  } else if title == "What is the mask for /{device.length}?" {
    tab.type("Subnet mask", dotted(2.pow(32) - device.size()))
  } else if title == "What is the length of {mask_of(device.length)}?" {
    tab.type("Prefix length", "{device.length}")
  } else {
    expect title
      == if shown[1].ends_with("/{device.length}") {
        "Do these two share a subnet?"
      } else {
        "Is the logged address in this device’s block?"
      }

    is_inside = device.has(number_of(shown[1].cut('/').0))
    caption = if is_inside { "Yes, the same block" } else { "No, different blocks" }
    tab.click(css(".choice", showing: caption))
    return
  }

  tab.press("enter")
}

fn expect_right_from_the_screen(asked: Question) {
  tab = open_at(asked)
  tab.click("Walk me through it")
  work_small_questions(tab)
  work_whole_question(tab)
  expect tab.is_visible("Right") and tab.count(css(".missed")) == 0
  expect saved(tab).round.numbers.size >= if asked.ask is :length { 2 } else { 6 }
  tab.close()
}

test "each kind of question is marked as it reads" {
  set_time_limit(120s)
  length = each(8, 13, 23, 24, 30)
  var rng = random.new(length)
  for kind in Kind.all.filter(kind => kind is not :length) {
    expect_right_from_the_screen(dealer.deal(kind, length, edit rng))
  }
}

test "each kind of question in mask form is marked as it reads" {
  set_time_limit(120s)
  length = each(8, 21, 30)
  var rng = random.new(length)
  for kind in Kind.all.filter(kind => kind is not :mask | :route) {
    expect_right_from_the_screen(dealer.deal(kind, length, edit rng, form: :masks))
  }
}

test "each edge check is marked as it reads" {
  set_time_limit(120s)
  (length, form) = each((8, Form.lengths), (20, Form.lengths), (30, Form.lengths), (27, Form.masks))
  var rng = random.new(length)
  for edge in Edge.all {
    expect_right_from_the_screen(dealer.deal_at_edge(edge, length, edit rng, form: form))
  }
}

// The page runs as JavaScript, in which the top bit of 32 is a sign.
test "an address with its top bit set is marked as it reads" {
  set_time_limit(120s)
  device = each("192.168.200.77/21", "255.255.255.254/8", "128.0.0.1/30")
  for ask in [Ask.mask, :first, :last, :neighbor(ip("127.255.255.255"))] {
    expect_right_from_the_screen(about(device, ask))
  }
}

test "each kind of question opens in Explore as it reads, and nothing there changes it" {
  set_time_limit(120s)
  (length, form) = each((8, Form.lengths), (30, Form.lengths), (13, Form.masks), (30, Form.masks))
  var rng = random.new(length)
  for kind in [
    Kind.first,
    :last,
    :neighbor,
    :two_masks,
    if form is :masks { :length } else { :mask },
  ] {
    tab = open_at(dealer.deal(kind, length, edit rng, form: form))
    var looked = saved(tab)
    looked.look_up(looked.round.question)
    card = tab.texts(css(".question"))[0].replace("If you look first,", "You looked, so")
    addresses = plates(tab).map(plate => dotted(number_of(plate.cut('/').0)))
    masks = tab.texts(css(".plate .length"))
    tab.click("Open in Explore")
    expect tab.value("Device") == addresses[0] and tab.value("Other address") == addresses.last()
    expect tab.value("First mask") == masks[0] and tab.value("Prefix length") == "{length}"
    expect tab.value("Second mask") == if masks.last() == masks[0] { "" } else { masks[1] }

    for field in ["Device", "First mask", "Other address", "Second mask"] {
      tab.type(field, "255.255.0.0")
      tab.press("enter")
    }

    tab.type("Prefix length", "19")
    for key in ["y", "n", "1", "enter"] { tab.press_in("Prefix length", key) }
    for edge in ["Just before", "First", "Last", "Just after"] { tab.click(edge) }
    tab.click("Drill")
    expect saved(tab) == looked and tab.texts(css(".question")) == [card]
    tab.close()
  }
}
