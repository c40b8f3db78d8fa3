// What is shown once a whole question has been answered: the verdict, and the bits behind it.
import icons { Icon }
import ../rules/address { Address }
import ../rules/block { Block }
import ../rules/diagnosis { Miss }
import ../rules/question { Length, Question, Reply }
import ../rules/routes
import ../words/explaining
import ./bits { BitRow, Legend, Tone }
import ./ruler { Pin, Ruler }

// `note` ends the verdict, and `children` is drawn beside it.
pub view Review(asked: Question, reply: Reply, note: Str? = none, children: view()) {
  live miss = diagnosis.examine(asked, reply)

  <section class="review">
    <header class="verdict" class.missed={@miss is not none}>
      <Icon name={if @miss is none { icons.circle_check } else { icons.stethoscope }}/>
      <div id="verdict">
        <h3>
          if @miss is some(miss) { {explaining.headline(miss.slip, reply)} } else { "Right" }
        </h3>
        if explaining.named_choices(asked, reply) is some(line) { <p>{line}</p> }
        if @miss is some(miss) {
          if explaining.misjudged_device(miss, asked) is some(line) { <p>{line}</p> }
          <p>{explaining.slip_detail(miss, reply)}</p>
        }
        if note is some(line) { <p>{line}</p> }
      </div>
      children()
    </header>
    if explaining.mask_reading(asked) is some(line) { <p class="reading">{line}</p> }
    <p class="reason">{explaining.reason(asked)}</p>
    <div class="rows">
      match asked.ask {
        :length => <MaskBits length={asked.length} reply={reply}/>
        :neighbor(other) => <PairBits asked={asked} other={other}/>
        :two_masks(_, _) => <BothViews asked={asked} miss={@miss}/>
        :route(destination, table) => <RouteBits
          destination={destination}
          table={table}
          reply={reply}
        />
        else => <AddressBits asked={asked} reply={reply}/>
      }
    </div>
    <AnswerRuler asked={asked} reply={reply} miss={@miss}/>
  </section>
}

view AddressBits(asked: Question, reply: Reply) {
  (:address(right), :address(given)) = (asked.answer(), reply) else return
  differing = right.bits ^ given.bits

  if asked.ask is not :mask {
    <BitRow label="Device" address={asked.host} prefix={asked.length}/>
  }
  <BitRow label="Answer" address={right} prefix={asked.length} tone={:right}/>
  if differing == 0 {
    <Legend/>
  } else {
    <BitRow label="Yours" address={given} prefix={asked.length} marked={differing} tone={:wrong}/>
    <Legend marked={differing.count_ones().with_noun("wrong bit", "wrong bits")}/>
  }
}

// The mask that was shown, and under it the mask of the length that she gave.
view MaskBits(length: Length, reply: Reply) {
  :length(given) = reply else return
  (shown, yours) = (block.mask(length), block.mask(given))
  differing = shown.bits ^ yours.bits

  <BitRow label="Answer" note="/{length}" address={shown} prefix={length} tone={:right}/>
  if differing == 0 {
    <Legend/>
  } else {
    <BitRow
      label="Yours"
      note="/{given}"
      address={yours}
      prefix={length}
      marked={differing}
      tone={:wrong}
    />
    <Legend marked={differing.count_ones().with_noun("wrong bit", "wrong bits")}/>
  }
}

view PairBits(asked: Question, other: Address) {
  clashes = asked.block().clashes(other)

  <BitRow label="Device" address={asked.host} prefix={asked.length}/>
  <BitRow label="Other" address={other} prefix={asked.length} marked={clashes}/>
  <Legend marked={if clashes != 0 { "Network bits that differ" } else { none }}/>
}

// Each of two devices in its own block, and what it would do with a packet for the other.
pub view BothViews(asked: Question, miss: Miss? = none) {
  :two_masks(other, other_length) = asked.ask else return
  (first, second) =
    (Pin { label: "First", address: asked.host }, Pin { label: "Second", address: other })

  <DeviceView device={first} length={asked.length} other={second} miss={miss}/>
  <DeviceView device={second} length={other_length} other={first} miss={miss}/>
}

view DeviceView(device: Pin, length: Length, other: Pin, miss: Miss?) {
  own = Block(device.address, length)
  clashes = own.clashes(other.address)
  fitted = if miss?.block == own { imagined(miss, device.address) } else { none }

  <section class="device-view">
    <h4>{explaining.sending(device.label, own, other.address)}</h4>
    <BitRow label={device.label} address={device.address} prefix={length}/>
    <BitRow label={other.label} address={other.address} prefix={length} marked={clashes}/>
    <Legend marked={if clashes != 0 { "Network bits that differ" } else { none }}/>
    <Ruler middle={own} above={device} below={other} imagined={fitted}/>
  </section>
}

view RouteBits(destination: Address, table: [Block], reply: Reply) {
  best = routes.most_specific(table, destination)

  <BitRow label="Packet" address={destination} prefix={best.prefix}/>
  for index, route in table key index {
    is_chosen = reply == :route(route)
    tone: Tone = if route == best { :right } else if is_chosen { :wrong } else { :plain }
    <BitRow
      label="/{route.prefix}{if is_chosen { " · yours" } else { "" }}"
      note={
        if route == best {
          "longest match"
        } else if route.holds(destination) {
          "matches"
        } else {
          "no match"
        }
      }
      address={route.first}
      prefix={route.prefix}
      marked={route.clashes(destination)}
      tone={tone}
    />
  }
  <Legend marked="Network bits that differ"/>
}

view AnswerRuler(asked: Question, reply: Reply, miss: Miss?) {
  middle = miss?.block else asked.block()
  device = Pin { label: "Device", address: asked.host }

  match (asked.ask, reply) {
    (:first | :last, :address(given)) => {
      yours = Pin { label: "Yours", address: given, is_wrong: miss is not none }
      <Ruler middle={middle} above={device} below={yours} imagined={imagined(miss, given)}/>
    }
    (:neighbor(address), _) => {
      other = Pin { label: "Other", address }
      <Ruler middle={middle} above={device} below={other} imagined={imagined(miss, asked.host)}/>
    }
    (:route(address, _), _) => {
      packet = Pin { label: "Packet", address }
      <Ruler middle={middle} above={packet} imagined={imagined(miss, middle.first)}/>
    }
    else => {}
  }
}

fn imagined(miss: Miss?, member: Address) -> Block? {
  if (try miss).slip is :wrong_size(used) | :wrong_octet(used) { Block(member, used) } else { none }
}
