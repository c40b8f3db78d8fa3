// The steps of the method as a chain, from which a troublesome one is pulled aside.
import ../rules/ladder { Ladder, Rung }
import ../rules/steps { Step }
import ../words/asking

table rung_name(rung: Rung) -> Str {
  :pieces => "Asked in two pieces"
  :prompt => "Asked as one prompt"
  :trial  => "Now try it unaided"
}

pub view StepsPanel(ladder: Ladder) {
  <section class="panel side-panel">
    <h2>"The steps"</h2>
    <p class="hint">"Slip on one, and it gets its own prompts until you fold it back in."</p>
    <ol class="chain">
      for step in Step.all {
        <li class.broken={ladder.broken.has(step)}>
          <span class="name">{asking.step_name(step)}</span>
          if ladder.broken.get(step) is some(breakout) {
            <span class="rungs" role="img" aria-label="Stage {Int(breakout.rung) + 1} of 3">
              for rung in Rung.all { <i class.reached={Int(rung) <= Int(breakout.rung)}></i> }
            </span>
            <small>"{rung_name(breakout.rung)} · {breakout.form.write(breakout.length)}"</small>
          }
        </li>
      }
    </ol>
  </section>
}
