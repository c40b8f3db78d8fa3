// What Explore draws for its two addresses, under one mask or under two.
import ../explore
import ../rules/address { Address }
import ../rules/block
import ../rules/question { Question }
import ../rules/steps { Step }
import ../words/asking
import ../words/explaining
import ../words/exploring
import ./bits { BitRow, Legend }
import ./review { BothViews }
import ./ruler { Pin, Ruler }

pub view ExploreResult() {
  <section class="panel result">
    if explore.device is some(host) and explore.other is some(probe) {
      match (explore.length, explore.other_length) {
        (some(first), some(second)) if first == second => <OneMask
          asked={Question { host, length: first, ask: :neighbor(probe) }}
          probe={probe}
        />
        (some(first), some(second)) => <TwoMasks
          asked={Question { host, length: first, ask: :two_masks(probe, second) }}
        />
        else => <p class="empty">"The bits will show once both masks can be read."</p>
      }
    } else {
      <p class="empty">"The bits will show once both addresses are complete."</p>
    }
  </section>
}

view OneMask(asked: Question, probe: Address) {
  own = asked.block()

  <header>
    <h2>
      if own.holds(probe) { "Same subnet" } else { "Different subnets" }
    </h2>
    <p>{explaining.reason(asked)}</p>
  </header>
  <div class="rows">
    <BitRow label="Device" address={asked.host} prefix={own.prefix}/>
    <BitRow label="Other" address={probe} prefix={own.prefix} marked={own.clashes(probe)}/>
    <BitRow label="Mask" address={block.mask(own.prefix)} prefix={own.prefix}/>
    <BitRow label="Network" address={own.first} prefix={own.prefix}/>
    <BitRow label="Broadcast" address={own.last()} prefix={own.prefix}/>
    <Legend marked="Network bits that differ"/>
  </div>
  <Ruler
    middle={own}
    above={Pin { label: "Device", address: asked.host }}
    below={Pin { label: "Other", address: probe }}
  />
  <ol class="method" aria-label="In your head">
    for step in [Step.octet, :size, :start, :end] {
      (_, piece) = step.pieces()
      <li>
        <span class="eyebrow">{asking.step_name(step)}</span>
        <strong class="mono">"{piece.answer(asked)}"</strong>
        <span class="hint">{explaining.working(piece, asked)}</span>
      </li>
    }
  </ol>
}

view TwoMasks(asked: Question) {
  :sides(seen) = asked.answer() else return

  <header>
    <h2>{exploring.sides_name(seen)}</h2>
    <p>{explaining.reason(asked)}</p>
  </header>
  <div class="rows"><BothViews asked={asked}/></div>
}
