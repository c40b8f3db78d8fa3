// Works out what went wrong, by looking for a slip that gives exactly the bits of the wrong answer.
import ./address { Address }
import ./block { Block, Edge, Prefix }
import ./question { Length, Question, Reply, Sides }
import ./routes
import ./steps { Step }

pub type End = first | last

pub type Slip =
  | miscounted(used: Prefix)
  | counted_zeros
  | wrong_size(used: Prefix)
  | wrong_octet(used: Prefix)
  | off_by_one(End)
  | other_end(asked: End)
  | wrong_block
  | unfilled
  | wildcard
  | not_a_mask
  | too_broad
  | others_mask
  | miscopied
  | unclear

// `block` is the one that was misjudged, which among routes or two masks needn't be the
// question's own.
pub data Miss { slip: Slip, block: Block }

// The step to break out. A slip that says nothing about the method has none.
pub fn Slip.step(self) -> Step? {
  claim every step: Step { (result == step) == is_slip_in(step, self) }

  match self {
    :miscounted(_) | :counted_zeros => :read
    :wrong_octet(_) => :octet
    :wrong_size(_) => :size
    :wildcard | :not_a_mask => :mask
    :off_by_one(:first) | :other_end(:first) | :wrong_block => :start
    :off_by_one(:last) | :other_end(:last) => :end
    :unfilled => :fill
    :too_broad => :specificity
    :others_mask => :sides
    :miscopied | :unclear => none
  }
}

// What can go wrong in each step.
spec fn is_slip_in(step: Step, slip: Slip) -> Bool {
  match step {
    :read => slip is :miscounted(_) | :counted_zeros
    :octet => slip is :wrong_octet(_)
    :size => slip is :wrong_size(_)
    :mask => slip is :wildcard | :not_a_mask
    :start => slip is :off_by_one(:first) | :other_end(:first) | :wrong_block
    :end => slip is :off_by_one(:last) | :other_end(:last)
    :fill => slip is :unfilled
    :specificity => slip is :too_broad
    :sides => slip is :others_mask
  }
}

pub fn examine(question: Question, reply: Reply) -> Miss? {
  claim never panics
  claim (result is none) == (reply == question.answer())

  // She misjudged a route that she took though it doesn't match, or else the one she passed over.
  // Of two devices, she misjudged the first unless she got its view right.
  claim if result is some(miss) {
    if question.ask is :route(destination, _) and reply is :route(chosen) {
      if chosen.holds(destination) {
        question.answer() == :route(miss.block)
      } else {
        miss.block == chosen
      }
    } else if question.ask is :two_masks(other, other_length) and reply is :sides(given) {
      if misjudges_the_first(question, other, given) {
        miss.block == Block(question.host, question.length)
      } else {
        miss.block == Block(other, other_length)
      }
    } else {
      miss.block == Block(question.host, question.length)
    }
  }

  // She is never told of a slip that wouldn't have led to her answer.
  claim if result is some(miss) { fits(miss, question, reply) }

  // She is never sent to practice a step that the question didn't call for. To place an address in
  // a route takes both of that route's edges.
  claim if result?.slip.step() is some(step) {
    step.is_part_of(question) or (step is :start and question.ask is :route(_, _))
  }

  if reply == question.answer() { return none }
  (host, length) = (question.host, question.length)
  slip: Slip = match (question.ask, reply) {
    (:mask, :address(given)) => examine_mask(length, given)
    (:length, :length(given)) => if given == 32 - length {
      :counted_zeros
    } else {
      :miscounted(given)
    }
    (:first, :address(given)) => examine_end(host, length, :first, given)
    (:last, :address(given)) => examine_end(host, length, :last, given)
    (:neighbor(other), :inside(_)) => examine_placing(host, length, other)
    (:two_masks(other, other_length), :sides(given)) =>
      return examine_sides(host, length, other, other_length, given)
    (:route(destination, table), :route(chosen)) => return examine_route(table, destination, chosen)
    else => :unclear
  }

  Miss { slip, block: question.block() }
}

fn examine_mask(length: Length, given: Address) -> Slip {
  claim if given != block.mask(length) { fits_mask(result, length, given) }

  if given.bits == ~block.mask(length).bits { return :wildcard }
  leading_ones = (~given.bits).leading_zeros()
  if given == block.mask(leading_ones) { misread(length, leading_ones) } else { :not_a_mask }
}

// Where several slips would give the same address, the likeliest comes first.
fn examine_end(host: Address, length: Length, end: End, given: Address) -> Slip {
  claim if given != end_of(Block(host, length), end) { fits_end(result, host, length, end, given) }

  own = Block(host, length)
  right = end_of(own, end)
  if (Int(given.bits) - right.bits).abs() == 1 { return :off_by_one(end) }
  if given == own.first or given == own.last() { return :other_end(end) }
  if length_that_gives(given, host, length, end) is some(used) { return misread(length, used) }

  distance = (through_cut(given, length) - through_cut(right, length)).abs()
  if distance == 0 { return :unfilled }
  if distance == 1 { return :off_by_one(end) }

  // She may have found the right start, and then added the wrong size to it.
  if length_that_gives(given, own.first, length, end) is some(used) { return misread(length, used) }

  if is_miscopy(given, right, length) { return :miscopied }
  is_nearby = given.shared_bits(right) >= 8 * steps.cut_octet(length)
  if is_nearby and given == end_of(Block(given, length), end) { :wrong_block } else { :unclear }
}

// A mask can be just one octet away from a boundary, but to give one of these is a wrong method.
fn is_miscopy(given: Address, right: Address, length: Length) -> Bool {
  wrong = [0, 1, 2, 3].filter(index => given.octet(index) != right.octet(index))
  is_a_mask = given == block.mask(length) or given.bits == ~block.mask(length).bits
  is_all_alike = given == block.mask(0) or given == block.mask(32)
  wrong is [only] and only < steps.cut_octet(length) and not is_a_mask and not is_all_alike
}

// The likeliest prefix length for which `given` would be the right answer.
fn length_that_gives(given: Address, member: Address, length: Length, end: End) -> Length? {
  claim if result is some(used) { end_of(Block(member, used), end) == given }
  claim if result is none {
    every used in 8..=30 { end_of(Block(member, used), end) != given }
  }

  claim if result is some(named) and end_of(Block(member, length), end) != given {
    every used in 8..=30 {
      end_of(Block(member, used), end) != given or is_as_likely(named, used, length)
    }
  }

  var nearest: Length? = none
  for used in 8..=30 {
    if end_of(Block(member, used), end) != given { continue }
    if nearest is some(other) and stretch(length, other) <= stretch(length, used) { continue }
    nearest = used
  }

  nearest
}

// How far-fetched it is to use one length for another. Falling back on the familiar /24 is second
// only to being one bit out.
fn stretch(length: Length, used: Length) -> Int {
  gap = (used - length).abs()
  if used == 24 and gap > 1 { 3 } else { 2 * gap }
}

// Examines an address that was put on the wrong side of `member`'s block. A yes or a no is only one
// bit of evidence, so this gives the smallest slip that would explain it.
fn examine_placing(member: Address, prefix: Prefix, address: Address) -> Slip {
  claim fits_placing(result, member, prefix, address)

  length = Length.of(prefix) else return :unclear
  if end_beside(Block(member, length), length, address) is some(end) { return :off_by_one(end) }

  shared = member.shared_bits(address)
  used = if shared < length { shared } else { shared + 1 }

  // Nobody works with a length past /30, except by being one bit out.
  if used > 30 and used != length + 1 { return :unclear }
  if misread(length, used) is :wrong_size(_) { :wrong_size(used) } else { :unclear }
}

fn end_beside(misjudged: Block, length: Length, address: Address) -> End? {
  if misjudged.edge_of(address) is some(edge) {
    return if edge is :before | :first { :first } else { :last }
  }

  // Being one out in the cut octet counts too, unless blocks are so narrow that most values are.
  size = steps.block_size(length)
  if size < 8 { return none }
  offset = through_cut(address, length) - through_cut(misjudged.first, length)
  if offset == -1 or offset == 0 { return :first }
  if offset == size - 1 or offset == size { :last } else { none }
}

fn examine_sides(
  host: Address,
  length: Length,
  other: Address,
  other_length: Length,
  given: Sides,
) -> Miss {
  (first, second) = (Block(host, length), Block(other, other_length))
  is_first = given.first_sees != first.holds(other)
  slip: Slip = if first.holds(other) != second.holds(host) {
    :others_mask
  } else if is_first {
    examine_placing(host, length, other)
  } else {
    examine_placing(other, other_length, host)
  }

  Miss { slip, block: if is_first { first } else { second } }
}

fn examine_route(table: [Block], destination: Address, chosen: Block) -> Miss {
  if not chosen.holds(destination) {
    return Miss { slip: examine_placing(chosen.first, chosen.prefix, destination), block: chosen }
  }

  // To take the runner-up at the very edge of the best route is to misplace that edge.
  best = routes.most_specific(table, destination)
  runner_up = routes.most_specific(table.filter(route => route != best), destination)
  is_edge_slip = chosen == runner_up and best.edge_of(destination) is not none
  slip = if is_edge_slip {
    examine_placing(best.first, best.prefix, destination)
  } else {
    :too_broad
  }

  Miss { slip, block: best }
}

// The slip of working with one prefix length in place of another.
fn misread(length: Length, used: Prefix) -> Slip {
  is_same_octet = min(used / 8, 3) == length / 8
  if is_same_octet or (used - length).abs() == 1 { :wrong_size(used) } else { :wrong_octet(used) }
}

fn end_of(whole: Block, end: End) -> Address {
  if end is :first { whole.first } else { whole.last() }
}

// The address as a number, without the octets that come after the cut one.
fn through_cut(address: Address, length: Length) -> Int {
  address.bits >> (24 - 8 * steps.cut_octet(length))
}

// What each slip says about an answer.
spec fn fits(miss: Miss, question: Question, reply: Reply) -> Bool {
  (slip, host, length) = (miss.slip, question.host, question.length)
  match (question.ask, reply) {
    (:mask, :address(given)) => fits_mask(slip, length, given)
    (:length, :length(given)) => fits_reading(slip, block.mask(length), given)
    (:first, :address(given)) => fits_end(slip, host, length, :first, given)
    (:last, :address(given)) => fits_end(slip, host, length, :last, given)
    (:neighbor(other), :inside(_)) => fits_placing(slip, host, length, other)
    (:two_masks(_, _), :sides(_)) if question.answer() is :sides(:only_first | :only_second) =>
      slip is :others_mask
    (:two_masks(other, other_length), :sides(given)) => if misjudges_the_first(
      question, other, given,
    ) {
      fits_placing(slip, host, length, other)
    } else {
      fits_placing(slip, other, other_length, host)
    }
    (:route(destination, table), :route(chosen)) if slip is :too_broad =>
      chosen.holds(destination) and (chosen.prefix < miss.block.prefix or not table.has(chosen))
    (:route(destination, _), :route(_)) =>
      fits_placing(slip, miss.block.first, miss.block.prefix, destination)
    else => slip is :unclear
  }
}

spec fn misjudges_the_first(question: Question, other: Address, given: Sides) -> Bool {
  (given is :both | :only_first) != (question.host.shared_bits(other) >= question.length)
}

spec fn fits_mask(slip: Slip, length: Length, given: Address) -> Bool {
  match slip {
    :wrong_size(used) | :wrong_octet(used) =>
      given == block.mask(used) and fits_length(slip, length)
    :wildcard => every position in 0..32 { given.bit(position) == (position >= length) }
    :not_a_mask => every prefix in 0..=32 { given != block.mask(prefix) }
    else => false
  }
}

spec fn fits_reading(slip: Slip, shown: Address, given: Prefix) -> Bool {
  zeros = (~shown.bits).count_ones()
  match slip {
    :counted_zeros => given == zeros
    :miscounted(used) => used == given and given != zeros
    else => false
  }
}

spec fn fits_end(slip: Slip, host: Address, length: Length, end: End, given: Address) -> Bool {
  own = Block(host, length)
  (right, opposite) = if end is :first { (own.first, own.last()) } else { (own.last(), own.first) }
  match slip {
    :wrong_size(used) | :wrong_octet(used) => fits_length(slip, length)
      and (is_end(given, Block(host, used), end) or is_end(given, Block(own.first, used), end))
    :off_by_one(at) => at == end
      and ((Int(given.bits) - right.bits).abs() == 1 or cut_distance(given, right, length) == 1)
    :other_end(asked) => asked == end and given == opposite
    :wrong_block => is_end(given, Block(given, length), end) and not own.holds(given)
    :unfilled => cut_distance(given, right, length) == 0
    :miscopied => not is_never_a_miscopy(given, length) and any wrong in 0..length / 8 {
      every index in 0..4 {
        (given.octet(index) != right.octet(index)) == (index == wrong)
      }
    }
    :unclear => true
    else => false
  }
}

// 0.0.0.0, 255.255.255.255, and the question's mask and wildcard.
spec fn is_never_a_miscopy(given: Address, length: Length) -> Bool {
  wildcard = (1 << (32 - length)) - 1
  given.bits == 0
    or given.bits == 0xffffffff
    or given == block.mask(length)
    or given.bits == wildcard
}

spec fn fits_placing(slip: Slip, member: Address, prefix: Prefix, address: Address) -> Bool {
  own = Block(member, prefix)
  match slip {
    :wrong_size(used) => Block(member, used).holds(address) != own.holds(address)
      and fits_length(slip, prefix)
      and (used <= 30 or (used == 31 and prefix == 30))
    :off_by_one(:first) => cut_distance(address, own.first, prefix) <= 1
    :off_by_one(:last) => cut_distance(address, own.last(), prefix) <= 1
    :unclear => true
    else => false
  }
}

// Another length is a wrong size if it's worked in the same octet, or is only one bit out.
spec fn fits_length(slip: Slip, length: Prefix) -> Bool {
  :wrong_size(used) | :wrong_octet(used) = slip else return false
  is_near = min(used, 31) / 8 == length / 8 or (used - length).abs() == 1
  used != length and (slip is :wrong_size(_)) == is_near
}

// A length that is one bit out comes first, then /24, and then the nearest.
spec fn is_as_likely(named: Int, other: Int, length: Length) -> Bool {
  (named_gap, other_gap) = ((named - length).abs(), (other - length).abs())
  if named_gap == 1 or other_gap == 1 { return named_gap == 1 }
  if named == 24 or other == 24 { return named == 24 }
  named_gap <= other_gap
}

spec fn is_end(address: Address, whole: Block, end: End) -> Bool {
  address == if end is :first { whole.first } else { whole.last() }
}

// How far apart two addresses are, counted in the octet in which the host bits begin.
spec fn cut_distance(one: Address, other: Address, length: Prefix) -> Int {
  unit = if length < 16 { 65536 } else if length < 24 { 256 } else { 1 }
  (Int(one.bits) / unit - other.bits / unit).abs()
}

spec fn blamed_step(question: Question, reply: Reply) -> Step? {
  (try examine(question, reply)).slip.step()
}

// A boundary that is one address out is always called an off-by-one, at the end that was asked for.
pub proof fn an_off_by_one_is_spotted(question: Question, given: Address) {
  require question.ask is :first | :last
  require question.answer() is :address(right) and (Int(given.bits) - right.bits).abs() == 1

  spec end = if question.ask is :first { End.first } else { End.last }
  claim examine(question, :address(given)) is some(miss) and miss.slip == :off_by_one(end)
  claim blamed_step(question, :address(given)) == if end is :first { Step.start } else { Step.end }
}

// So is a wrong yes or no about an address that is just inside or just outside the block.
pub proof fn a_misplaced_edge_is_spotted(question: Question, edge: Edge, is_inside: Bool) {
  require question.ask is :neighbor(_) and question.asks_about(edge)
  require is_inside == (edge is :before | :after)

  spec step = if edge is :before | :first { Step.start } else { Step.end }
  claim examine(question, :inside(is_inside))?.slip is some(:off_by_one(_))
  claim blamed_step(question, :inside(is_inside)) == step

  // Going by way of the edge keeps the search away from the bits.
  prove question.tested_edge() == edge
  prove question.answer() == :inside(not is_inside)
}

// Where both devices see the same, a miss is examined as the misjudged one's wrong yes or no.
pub proof fn a_misjudged_view_is_a_wrong_yes_or_no(question: Question, given: Sides) {
  claim if question.ask is :two_masks(other, other_length)
      and question.answer() is :sides(seen)
      and seen is :both | :neither
      and given != seen {
    spec alone = if given.first_sees != seen.first_sees {
      Question { ..question, ask: :neighbor(other) }
    } else {
      Question { host: other, length: other_length, ask: :neighbor(question.host) }
    }

    examine(question, :sides(given)) == examine(alone, :inside(seen is :neither))
  }
}

// A reply that is no length's mask, such as a wildcard, is blamed on the mask's value.
pub proof fn a_broken_mask_is_spotted(host: Address, length: Length, given: Address) {
  require any position in 0..31 { not given.bit(position) and given.bit(position + 1) }
  claim blamed_step(Question { host, length, ask: :mask }, :address(given)) == Step.mask
}

// The mask of another prefix length is always traced to that length.
pub proof fn another_mask_is_spotted(host: Address, length: Length, used: Prefix) {
  require used != length
  claim examine(Question { host, length, ask: :mask }, :address(block.mask(used))) is some(miss)
    and (miss.slip == :wrong_size(used) or miss.slip == :wrong_octet(used))
  claim if used / 8 == length / 8 {
    blamed_step(Question { host, length, ask: :mask }, :address(block.mask(used))) == Step.size
  }
}

// A wrong boundary that is right for a block of another size is always traced to such a size, and
// to the likeliest if there are several.
pub proof fn another_size_is_spotted(question: Question, used: Length) {
  require question.ask is :first | :last

  spec given = Question { ..question, length: used }.answer()
  claim if examine(question, given) is some(miss) {
    miss.slip is :wrong_size(found) | :wrong_octet(found)
      and 8 <= found <= 30
      and Question { ..question, length: found }.answer() == given
      and is_as_likely(found, used, question.length)
  }

  // Naming the end spares a long search through the bits of both answers.
  spec end = if question.ask is :first { End.first } else { End.last }
  prove every length: Length {
    Question { ..question, length }.answer() == :address(end_of(Block(question.host, length), end))
  }

  another_size_is_no_edge_slip(question.host, question.length, used, end)
}

// The two slips that are looked for ahead of a wrong size never give another size's boundary.
proof fn another_size_is_no_edge_slip(host: Address, length: Length, used: Length, end: End) {
  spec own = Block(host, length)
  spec given = end_of(Block(host, used), end)
  claim (Int(given.bits) - end_of(own, end).bits).abs() != 1
  claim given != if end is :first { own.last() } else { own.first }
}
