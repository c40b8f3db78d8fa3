// The steps of the method as a chain, from which a troublesome one is pulled aside.
import ../rules/ladder { Ladder, Stage }
import ../rules/steps { Step }
import ../words/asking

table stage_name(stage: Stage) -> Str {
  :pieces => "Asked in two pieces"
  :prompt => "Asked as one prompt"
  :trial  => "Now try it unaided"
}

pub view StepsPanel(ladder: Ladder) {
  <section class="panel side-panel">
    <h2>"The steps"</h2>
    <p class="hint">"Slip on one, and it gets its own prompts until you fold it back in."</p>
    <ol class="chain">
      for step in Step.all {
        <li class.broken={ladder.broken.has(step)}>
          <span class="name">{asking.step_name(step)}</span>
          if ladder.broken.get(step) is some(breakout) {
            <span class="stages" role="img" aria-label="Stage {Int(breakout.stage) + 1} of 3">
              for stage in Stage.all { <i class.reached={Int(stage) <= Int(breakout.stage)}></i> }
            </span>
            <small>"{stage_name(breakout.stage)} · {breakout.form.write(breakout.length)}"</small>
          }
        </li>
      }
    </ol>
  </section>
}
