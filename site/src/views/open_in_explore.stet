// The button "Open in Explore". It's free after the whole answer, and costs the round before it.
import icons { Icon }
import ../explore
import ../focus
import ../rules/explore_setup
import ../rules/question { Question, Reply }
import ../rules/round { Round }
import ../session

// This is for a verdict, or a reopened miss.
pub view OpenForFree(asked: Question, reply: Reply) {
  claim never uses Storage.set

  setup = explore_setup.setup_for(asked, reply) else return

  <OpenButton on.click={if not focus.is_repeat(event) { explore.open_with(setup) }}/>
}

// Explore may give the whole answer away, so a press before it is recorded as a look.
pub view OpenAtACost(round: Round) {
  setup = explore_setup.setup_for(round.question, none) else return

  <OpenButton
    aria-describedby="cost"
    on.click={
      if focus.is_repeat(event) { return }
      session.look_up()
      explore.open_with(setup)
    }
  />
  <p id="cost" class="hint">
    if round.is_looked_up {
      "You looked, so a right answer won’t count."
    } else {
      "If you look first, a right answer won’t count."
    }
  </p>
}

// Each caller brings its own `on.click`. If this passed a press on to them, the free one's claim
// would cover both of their handlers, and couldn't hold.
view OpenButton(...button) {
  <button class="small" ...>
    <Icon name={icons.sliders_horizontal}/>
    "Open in Explore"
  </button>
}
