import ../rules/address { Address }
import ../rules/question { Ask, Length }

test "advice about host bits gives their value at the end that was asked for" (
  host: Address,
  length: Length,
) {
  (ask, bit) = each((Ask.first, 0), (Ask.last, 1))
  asked = Question { host, length, ask }
  for near in [asked.block().first, asked.block().last()] {
    for flipped in [u32(0), 1, 9, 256, 65536] {
      reply = Reply.address(Address { bits: near.bits ^ flipped })
      advice = slip_detail(diagnosis.examine(asked, reply) else continue, reply)
      if advice.contains("host bit") { expect advice.contains("every host bit is {bit}") }
    }
  }
}
