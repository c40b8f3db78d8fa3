import ../rules/address { Address, OctetIndex }
import ../rules/question { Ask, Length }

test "advice about host bits gives their value at the end that was asked for" (
  host: Address,
  length: Length,
) {
  (ask, bit) = each((Ask.first, 0), (Ask.last, 1))
  asked = Question { host, length, ask }
  for near in [asked.block().first, asked.block().last()] {
    for flipped in [u32(0), 1, 9, 256, 65536] {
      reply = Reply.address(Address { bits: near.bits ^ flipped })
      advice = slip_detail(diagnosis.examine(asked, reply) else continue, reply)
      if advice.contains("host bit") { expect advice.contains("every host bit is {bit}") }
    }
  }
}

test "her arithmetic is praised just when one copied octet is all that's wrong" (
  host: Address,
  length: Length,
  changes: List<(OctetIndex, u8)>,
) {
  asked = Question { host, length, ask: each(Ask.first, Ask.last) }
  :address(right) = asked.answer() else panic("a boundary is an address")
  var octets = [right.octet(0), right.octet(1), right.octet(2), right.octet(3)]
  for (index, octet) in changes {
    octets[index] = octet
    given = Address(octets[0], octets[1], octets[2], octets[3])
    reply = Reply.address(given)
    miss = diagnosis.examine(asked, reply) else continue
    wrong = [0, 1, 2, 3].filter(at => octets[at] != right.octet(at))
    is_copying_alone = wrong.all(at => at < length / 8)
    wildcard = 2.pow(32 - length) - 1
    is_ruled_out = [0, 0xffffffff, wildcard, 0xffffffff - wildcard].any(bits => given.bits == bits)
    is_miscopy = is_copying_alone and wrong.size == 1 and not is_ruled_out

    // An answer that is right for another length is put down to that instead.
    is_traced =
      question.all_lengths.any(used => Question { ..asked, length: used }.answer() == reply)
    expect slip_detail(miss, reply).contains("arithmetic is right")
      == (is_miscopy and not is_traced)
    if is_copying_alone and not is_miscopy and not is_traced { expect miss.slip == :unclear }
  }
}
