import ../session
import ./lengths_panel { LengthsPanel }
import ./question_card { QuestionCard }
import ./steps_panel { StepsPanel }
import ./welcome { Welcome }

pub view DrillScreen() {
  live drill = session.current

  <div class="drill">
    <div>
      <QuestionCard drill={@drill} key={(@drill.number, @drill.round.question.host)}/>
      if @drill.number == 1 and @drill.round.is_untouched() { <Welcome/> }
    </div>
    <aside>
      <StepsPanel ladder={@drill.learner.ladder}/>
      <LengthsPanel learner={@drill.learner} scope={@drill.scope} forms={@drill.forms}/>
    </aside>
  </div>
}
