// Addresses drawn in binary, one under another, so that their bits line up.
import ../rules/address { Address }
import ../rules/block { Prefix }

pub type Tone = plain | right | wrong

// The bits that are set in `marked` are drawn as wrong.
pub view BitRow(
  label: Str,
  address: Address,
  prefix: Prefix,
  marked: u32 = 0,
  tone: Tone = :plain,
  note: Str = "",
) {
  <div class="bit-row tone-{tone.name}">
    <p class="label">
      <strong>{label}</strong>
      if not note.is_empty() { <small>{note}</small> }
    </p>
    <div class="octets">
      for index in 0..4 {
        <Octet
          value={address.octet(index)}
          network_bits={prefix - 8 * index}
          marked={Address { bits: marked }.octet(index)}
        />
      }
    </div>
  </div>
}

// `network_bits` counts from this octet's first bit, so it may be negative or more than 8.
pub view Octet(value: u8, network_bits: Int, marked: u8 = 0) {
  <div class="octet mono" role="img" aria-label="{value} is {value.to_radix(2, width: 8)}">
    <span class="decimal">"{value}"</span>
    for place in 0..8 {
      weight = u8(128) >> place
      <span
        class="bit"
        class.network={place < network_bits}
        class.cut={place + 1 == network_bits}
        class.marked={marked & weight != 0}
      >
        if value & weight == 0 { "0" } else { "1" }
      </span>
    }
  </div>
}

pub view Legend(marked: Str? = none) {
  <p class="legend">
    <span><i class="network"></i>"Network bits"</span>
    <span><i></i>"Host bits"</span>
    if marked is some(meaning) { <span><i class="marked"></i>{meaning}</span> }
  </p>
}
