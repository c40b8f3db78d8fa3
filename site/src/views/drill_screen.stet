import ../session
import ./lengths_panel { LengthsPanel }
import ./question_card { QuestionCard }
import ./steps_panel { StepsPanel }

pub view DrillScreen() {
  live drill = session.current

  <div class="drill">
    <QuestionCard drill={@drill} key={(@drill.number, @drill.round.question.host)}/>
    <aside>
      <StepsPanel ladder={@drill.learner.ladder}/>
      <LengthsPanel learner={@drill.learner} scope={@drill.scope}/>
    </aside>
  </div>
}
