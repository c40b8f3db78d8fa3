import ../session
import ./lengths_panel { LengthsPanel }
import ./question_card { QuestionCard }
import ./steps_panel { StepsPanel }
import ./welcome { Welcome }

pub view DrillScreen() {
  live drill = session.current

  // The card starts afresh when this changes, which drops a half-typed answer and scrolls the new
  // question into view. So it mustn't change within a round, as the round itself does at a look.
  // Next changes the number. A new range or form replaces the question under the same number, and
  // then it's the host that differs, since that is drawn at random.
  live card_key = (@drill.number, @drill.round.question.host)

  <div class="drill">
    <div>
      <QuestionCard drill={@drill} key={@card_key}/>
      if @drill.number == 1 and @drill.round.is_untouched() { <Welcome/> }
    </div>
    <aside>
      <StepsPanel ladder={@drill.learner.ladder}/>
      <LengthsPanel learner={@drill.learner} scope={@drill.scope} forms={@drill.forms}/>
    </aside>
  </div>
}
