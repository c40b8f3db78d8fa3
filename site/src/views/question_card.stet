import icons { Icon }
import ../focus
import ../rules/drill { Drill }
import ../screens
import ../session
import ../words/asking
import ../words/news
import ./answers { WholeAnswer }
import ./devices { Scene }
import ./open_in_explore { OpenAtACost, OpenForFree }
import ./pieces { Pieces }
import ./review { Review }

pub view QuestionCard(drill: Drill) {
  live round = drill.round

  // This starts again for each question, by the card's key in drill_screen.stet. Each scroll goes
  // only as far as it must. The wording comes last, so it wins if both can't fit.
  task bring_into_view {
    run while @round.is_untouched()

    await until screens.shown is :drill
    await next_draw()
    Window.scroll_into_view("controls")
    Window.scroll_into_view("question")
  }

  <article class="panel question">
    <header>
      <p class="eyebrow">"Question {drill.number}"</p>
      match drill.purpose {
        :fresh => {}
        :step(step) => <span class="badge warning">"Practicing: {asking.step_name(step)}"</span>
        :check => <span class="badge warning">{asking.check_name(@round.question)}</span>
      }
      if @round.reply is some(reply) {
        <OpenForFree asked={@round.question} reply={reply}/>
      } else {
        <OpenAtACost round={@round}/>
      }
    </header>
    <h2 id="question">{asking.title(@round.question)}</h2>
    if @round.question.ask is :two_masks(_, _) {
      <p class="hint local">"Local means inside its own block."</p>
    }
    <Scene asked={@round.question}/>
    if not @round.pieces.is_empty() { <Pieces round={@round}/> }
    if @round.reply is some(reply) {
      <Review asked={@round.question} reply={reply} note={news.lost_credit(@round)}>
        <NextButton/>
      </Review>
      if news.outlook(@round, drill.scope) is some(line) { <p class="coming-up">{line}</p> }
    } else {
      if @round.open_piece() is none {
        if not @round.pieces.is_empty() {
          <p class="whole">
            <span class="eyebrow">"Now the whole question"</span>{asking.title(@round.question)}
          </p>
        }
        <WholeAnswer asked={@round.question}/>
      }
      if not @round.is_guided {
        <button
          class="ghost guide"
          on.click={if not focus.is_repeat(event) { session.walk_through() }}
        >
          <Icon name={icons.footprints}/>
          "Walk me through it"
        </button>
      }
    }
  </article>
}

view NextButton() {
  <button
    id="next"
    class="primary next"
    autofocus
    aria-describedby="verdict"
    on.click={if not focus.is_repeat(event) { session.next() }}
  >
    "Next"
    <Icon name={icons.corner_down_left}/>
  </button>
}
