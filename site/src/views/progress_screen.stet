import widgets/dialog
import ../rules/drill { Drill }
import ../rules/question
import ../session
import ./mistakes { Mistakes }

pub view ProgressScreen() {
  <div class="progress">
    <Totals drill={session.current}/>
    <Mistakes mistakes={session.current.learner.mistakes}/>
    <footer>
      <p class="hint">"Your progress is kept in this browser, and sent nowhere."</p>
      <button class="ghost danger" on.click={ask_to_erase()}>"Start over"</button>
    </footer>
  </div>
}

action ask_to_erase() {
  skip if running

  is_sure = await dialog.confirm("Erase all your progress?", accept: "Erase", is_destructive: true)
  if is_sure { session.erase() }
}

view Totals(drill: Drill) {
  live standings = question.all_lengths.map(length => drill.learner.standing(length))
  live solid = @standings.count(standing => standing.strength() is :solid)
  live time = if drill.pace.typical_seconds() is some(seconds) {
    "{seconds.to_fixed(1)} s"
  } else {
    "–"
  }

  <dl class="totals">
    <Total
      name="Right"
      figure="{@standings.sum(standing => standing.right)}"
      note="with no slip, walk-through or look"
    />
    <Total
      name="Missed"
      figure="{@standings.sum(standing => standing.missed)}"
      note="counting the small questions"
    />
    <Total name="Typical time" figure={@time} note="for recent unaided right answers"/>
    <Total
      name="Solid lengths"
      figure="{@solid} of {@standings.size}"
      note="with three right in a row"
    />
  </dl>
}

view Total(name: Str, figure: Str, note: Str) {
  <div class="panel">
    <dt class="eyebrow">{name}</dt>
    <dd class="figure">{figure}</dd>
    <dd class="hint">{note}</dd>
  </div>
}
