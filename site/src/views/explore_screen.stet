// A bench on which to try any two addresses. Nothing that is done here is recorded.
import ../rules/address { Address }
import ../rules/block { Edge }
import ../rules/question { Length, Question }
import ../rules/steps { Step }
import ../words/asking
import ../words/explaining
import ./bits { BitRow, Legend }
import ./ruler { Pin, Ruler }

table edge_name(edge: Edge) -> Str {
  :before => "Just before"
  :first  => "First"
  :last   => "Last"
  :after  => "Just after"
}

var device_text = "172.18.37.9"
var other_text = "172.18.48.20"
var length: Length = 20

live device = address_in(@device_text)
live other = address_in(@other_text)

fn address_in(text: Str) -> Address? {
  some(address.parse(text.trim())) catch _ { none }
}

fn problem_in(text: Str) -> Text? {
  _ = address.parse(text.trim()) catch problem { return asking.retype(:not_an_address(problem)) }
  none
}

pub view ExploreScreen() {
  <div class="explore">
    <section class="panel controls">
      <h2>"Try any two addresses"</h2>
      <AddressField label="Device" text={edit @device_text}/>
      <label>
        <span>"Prefix length " <strong class="mono">"/{@length}"</strong></span>
        <input type="range" aria-label="Prefix length" min="8" max="30" value={edit @length}/>
      </label>
      <AddressField label="Other address" text={edit @other_text}/>
      <EdgeButtons/>
      <p class="hint">"Nothing that you do here is recorded."</p>
    </section>
    <section class="panel bench">
      if @device is some(host) and @other is some(probe) {
        <Bench asked={Question { host, length: @length, ask: :neighbor(probe) }} probe={probe}/>
      } else {
        <p class="empty">"The bits will show once both addresses are complete."</p>
      }
    </section>
  </div>
}

view AddressField(label: Str, edit text: Text) {
  live problem = problem_in(@text)

  <label>
    {label}
    <input
      class="mono"
      aria-label={label}
      autocomplete="off"
      spellcheck="false"
      aria-invalid={@problem is not none}
      value={edit @text}
    />
    if @problem is some(problem) { <small class="warning">{problem}</small> }
  </label>
}

view EdgeButtons() {
  <div class="edges" role="group" aria-label="Move the other address to an edge">
    for edge in Edge.all {
      target = if @device is some(host) {
        block.Block(host, @length).address_at(edge)
      } else {
        none
      }
      <button
        class="small"
        disabled={target is none}
        on.click={if target is some(at) { @other_text = "{at}" }}
      >
        {edge_name(edge)}
      </button>
    }
  </div>
}

view Bench(asked: Question, probe: Address) {
  own = asked.block()

  <header>
    <h2>
      if own.holds(probe) { "Same subnet" } else { "Different subnets" }
    </h2>
    <p>{explaining.reason(asked)}</p>
  </header>
  <div class="rows">
    <BitRow label="Device" address={asked.host} prefix={own.prefix}/>
    <BitRow label="Other" address={probe} prefix={own.prefix} marked={own.clashes(probe)}/>
    <BitRow label="Mask" address={block.mask(own.prefix)} prefix={own.prefix}/>
    <BitRow label="Network" address={own.first} prefix={own.prefix}/>
    <BitRow label="Broadcast" address={own.last()} prefix={own.prefix}/>
    <Legend marked="Network bits that differ"/>
  </div>
  <Ruler
    middle={own}
    above={Pin { label: "Device", address: asked.host }}
    below={Pin { label: "Other", address: probe }}
  />
  <ol class="method" aria-label="In your head">
    for step in [Step.octet, :size, :start, :end] {
      (_, piece) = step.pieces()
      <li>
        <span class="eyebrow">{asking.step_name(step)}</span>
        <strong class="mono">"{piece.answer(asked)}"</strong>
        <span class="hint">{explaining.working(piece, asked)}</span>
      </li>
    }
  </ol>
}
