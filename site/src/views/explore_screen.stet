// A bench on which to try any two addresses. Nothing that is done here is recorded.
import icons { Icon }
import ../focus
import ../rules/address { Address }
import ../rules/bench { Setup }
import ../rules/block { Edge }
import ../rules/question { Form, Length, Question, Reply, Sides }
import ../rules/steps { Step }
import ../rules/typed_mask
import ../screens
import ../words/asking
import ../words/explaining
import ./bits { BitRow, Legend }
import ./review { BothViews }
import ./ruler { Pin, Ruler }

table edge_name(edge: Edge) -> Str {
  :before => "Just before"
  :first  => "First"
  :last   => "Last"
  :after  => "Just after"
}

table sides_name(sides: Sides) -> Str {
  :both        => "Both see the other as local"
  :only_first  => "Only the first sees the other as local"
  :only_second => "Only the second sees the other as local"
  :neither     => "Neither sees the other as local"
}

var device_text = "172.18.37.9"
var other_text = "172.18.48.20"
var mask_text = "255.255.240.0"
var other_mask_text = ""

// The slider stays where it was while the first mask can't be read.
var slider: Length = 20

live device = address_in(@device_text)
live other = address_in(@other_text)
live length = length_in(@mask_text)
live other_length = if @other_mask_text.is_blank() { @length } else { length_in(@other_mask_text) }

fn address_in(text: Str) -> Address? {
  some(address.parse(text.trim())) catch _ { none }
}

fn problem_in(text: Str) -> Text? {
  _ = address.parse(text.trim()) catch problem { return asking.retype(:not_an_address(problem)) }
  none
}

fn length_in(text: Str) -> Length? {
  some(typed_mask.parse(text.trim())) catch _ { none }
}

fn problem_in_mask(text: Str) -> Text? {
  _ = typed_mask.parse(text.trim()) catch reason { return asking.mask_refusal(reason) }
  none
}

fn type_mask(text: Str) {
  @mask_text = text
  if length_in(text) is some(typed) { @slider = typed }
}

// The field follows the slider, in the form in which it was typed.
fn slide(to: Length) {
  form: Form = if @mask_text.has('.') { :masks } else { :lengths }
  type_mask(form.write(to))
}

pub fn open_with(setup: Setup) {
  @device_text = setup.device
  type_mask(setup.mask)
  @other_text = setup.other
  @other_mask_text = setup.other_mask
  screens.show(:explore)
  Window.focus("slider")
}

pub view OpenInExplore(asked: Question, reply: Reply) {
  // Once she has answered, a press costs nothing.
  claim never uses Storage.set

  setup = bench.setup_for(asked, reply) else return

  <button class="small" on.click={if not focus.is_repeat(event) { open_with(setup) }}>
    <Icon name={icons.sliders_horizontal}/>
    "Open in Explore"
  </button>
}

pub view ExploreScreen() {
  <div class="explore">
    <section class="panel controls">
      <h2>"Try any two addresses"</h2>
      <TextField
        label="Device"
        text={@device_text}
        problem={problem_in(@device_text)}
        on.type={@device_text = value}
      />
      <TextField
        label="First mask"
        text={@mask_text}
        problem={problem_in_mask(@mask_text)}
        on.type={type_mask(value)}
      />
      <label>
        <span>"Prefix length " <strong class="mono">"/{@slider}"</strong></span>
        <input
          id="slider"
          type="range"
          aria-label="Prefix length"
          min="8"
          max="30"
          value={@slider}
          on.input={slide(value)}
        />
      </label>
      <TextField
        label="Other address"
        text={@other_text}
        problem={problem_in(@other_text)}
        on.type={@other_text = value}
      />
      <EdgeButtons/>
      <TextField
        label="Second mask"
        text={@other_mask_text}
        problem={if @other_mask_text.is_blank() { none } else { problem_in_mask(@other_mask_text) }}
        placeholder="Same as the first"
        on.type={@other_mask_text = value}
      />
      <p class="hint">"Nothing that you do here is recorded."</p>
    </section>
    <section class="panel bench">
      if @device is some(host) and @other is some(probe) {
        match (@length, @other_length) {
          (some(first), some(second)) if first == second => <Bench
            asked={Question { host, length: first, ask: :neighbor(probe) }}
            probe={probe}
          />
          (some(first), some(second)) => <TwoMasks
            asked={Question { host, length: first, ask: :two_masks(probe, second) }}
          />
          else => <p class="empty">"The bits will show once both masks can be read."</p>
        }
      } else {
        <p class="empty">"The bits will show once both addresses are complete."</p>
      }
    </section>
  </div>
}

view TextField(label: Str, text: Str, problem: Text?, placeholder: Str? = none, on.type: Text) {
  <label>
    {label}
    <input
      class="mono"
      aria-label={label}
      autocomplete="off"
      spellcheck="false"
      placeholder={placeholder}
      aria-invalid={problem is not none}
      value={text}
      on.input={on.type(value)}
    />
    if problem is some(reason) { <small class="warning">{reason}</small> }
  </label>
}

view EdgeButtons() {
  <div class="edges" role="group" aria-label="Move the other address to an edge">
    for edge in Edge.all {
      target = if @device is some(host) and @length is some(length) {
        block.Block(host, length).address_at(edge)
      } else {
        none
      }
      <button
        class="small"
        disabled={target is none}
        on.click={if target is some(at) { @other_text = "{at}" }}
      >
        {edge_name(edge)}
      </button>
    }
  </div>
}

view TwoMasks(asked: Question) {
  :sides(seen) = asked.answer() else return

  <header>
    <h2>{sides_name(seen)}</h2>
    <p>{explaining.reason(asked)}</p>
  </header>
  <div class="rows"><BothViews asked={asked}/></div>
}

view Bench(asked: Question, probe: Address) {
  own = asked.block()

  <header>
    <h2>
      if own.holds(probe) { "Same subnet" } else { "Different subnets" }
    </h2>
    <p>{explaining.reason(asked)}</p>
  </header>
  <div class="rows">
    <BitRow label="Device" address={asked.host} prefix={own.prefix}/>
    <BitRow label="Other" address={probe} prefix={own.prefix} marked={own.clashes(probe)}/>
    <BitRow label="Mask" address={block.mask(own.prefix)} prefix={own.prefix}/>
    <BitRow label="Network" address={own.first} prefix={own.prefix}/>
    <BitRow label="Broadcast" address={own.last()} prefix={own.prefix}/>
    <Legend marked="Network bits that differ"/>
  </div>
  <Ruler
    middle={own}
    above={Pin { label: "Device", address: asked.host }}
    below={Pin { label: "Other", address: probe }}
  />
  <ol class="method" aria-label="In your head">
    for step in [Step.octet, :size, :start, :end] {
      (_, piece) = step.pieces()
      <li>
        <span class="eyebrow">{asking.step_name(step)}</span>
        <strong class="mono">"{piece.answer(asked)}"</strong>
        <span class="hint">{explaining.working(piece, asked)}</span>
      </li>
    }
  </ol>
}
