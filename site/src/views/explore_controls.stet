// Explore's fields, its slider, and the buttons that move the other address to an edge.
import ../explore
import ../rules/block { Block, Edge }
import ../words/exploring

pub view ExploreControls() {
  <section class="panel controls">
    <h2>"Try any two addresses"</h2>
    <TextField
      label="Device"
      text={explore.device_text}
      problem={exploring.address_problem(explore.device_text)}
      on.type={explore.type_device(value)}
    />
    <TextField
      label="First mask"
      text={explore.mask_text}
      problem={exploring.mask_problem(explore.mask_text)}
      on.type={explore.type_mask(value)}
    />
    <label>
      <span>"Prefix length " <strong class="mono">"/{explore.slider}"</strong></span>
      <input
        id="slider"
        type="range"
        aria-label="Prefix length"
        min="8"
        max="30"
        value={explore.slider}
        on.input={explore.slide(value)}
      />
    </label>
    <TextField
      label="Other address"
      text={explore.other_text}
      problem={exploring.address_problem(explore.other_text)}
      on.type={explore.type_other(value)}
    />
    <EdgeButtons/>
    <TextField
      label="Second mask"
      text={explore.other_mask_text}
      problem={
        if explore.other_mask_text.is_blank() {
          none
        } else {
          exploring.mask_problem(explore.other_mask_text)
        }
      }
      placeholder="Same as the first"
      on.type={explore.type_other_mask(value)}
    />
    <p class="hint">"Nothing that you do here is recorded."</p>
  </section>
}

view TextField(label: Str, text: Str, problem: Text?, placeholder: Str? = none, on.type: Text) {
  <label>
    {label}
    <input
      class="mono"
      aria-label={label}
      autocomplete="off"
      spellcheck="false"
      placeholder={placeholder}
      aria-invalid={problem is not none}
      value={text}
      on.input={on.type(value)}
    />
    if problem is some(reason) { <small class="warning">{reason}</small> }
  </label>
}

view EdgeButtons() {
  <div class="edges" role="group" aria-label="Move the other address to an edge">
    for edge in Edge.all {
      target = if explore.device is some(host) and explore.length is some(length) {
        Block(host, length).address_at(edge)
      } else {
        none
      }
      <button
        class="small"
        disabled={target is none}
        on.click={if target is some(at) { explore.type_other("{at}") }}
      >
        {exploring.edge_name(edge)}
      </button>
    }
  </div>
}
