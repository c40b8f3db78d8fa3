// A number line of one block and its neighbors, with an address pinned above it and one below.
import ../rules/address { Address }
import ../rules/block { Block }
import ../rules/number_line

pub data Pin { label: Text, address: Address, is_wrong: Bool = false }

// `imagined` is the block that a wrong answer seems to have had in mind.
pub view Ruler(middle: Block, above: Pin? = none, below: Pin? = none, imagined: Block? = none) {
  <figure class="ruler">
    if above is some(pin) {
      <div class="lane above"><Marker middle={middle} pin={pin}/></div>
    }
    <div class="track">
      for drawn in number_line.blocks_around(middle) key drawn.first {
        (left, right) = number_line.extent(middle, drawn)
        <div
          class="block mono"
          class.own={drawn == middle}
          style.left="{left}%"
          style.width="{right - left}%"
        >
          <span>{number_line.short_name(middle, drawn.first)}</span>
          <span>{number_line.short_name(middle, drawn.last())}</span>
        </div>
      }
      if imagined is some(drawn) {
        (left, right) = number_line.extent(middle, drawn)
        <div class="imagined" style.left="{left}%" style.width="{right - left}%"></div>
      }
    </div>
    if below is some(pin) {
      <div class="lane below"><Marker middle={middle} pin={pin}/></div>
    }
    <figcaption>
      <span>"The block {middle} and its neighbors"</span>
      if imagined is some(drawn) {
        <span class="danger">"Dashed: the /{drawn.prefix} that your answer fits"</span>
      }
    </figcaption>
  </figure>
}

// The label slides along its stem as the pin moves right, so it never runs off either end.
view Marker(middle: Block, pin: Pin) {
  if number_line.position(middle, pin.address) is some(at) {
    <i class="stem" class.wrong={pin.is_wrong} style.left="{at}%"></i>
    <span class="pin" class.wrong={pin.is_wrong} style.left="{at}%" style.translate="{-at}%">
      "{pin.label} {number_line.short_name(middle, pin.address)}"
    </span>
  } else if pin.address.bits < middle.first.bits {
    <span class="pin" class.wrong={pin.is_wrong}>"← {pin.label} {pin.address}"</span>
  } else {
    <span class="pin beyond" class.wrong={pin.is_wrong}>"{pin.label} {pin.address} →"</span>
  }
}
