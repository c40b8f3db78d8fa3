// The controls with which a question is answered.
import widgets/shortcuts { Command }
import ../focus
import ../keys
import ../rules/question { Question, Reply }
import ../rules/routes
import ../session
import ../words/asking

const wards: List<Text> = [
  "Radiology", "Intensive care", "Pharmacy", "Pathology", "Maternity", "Emergency", "Surgery",
]

pub view WholeAnswer(asked: Question) {
  if asked.is_typed() {
    <Field label={asking.kind_name(asked.kind())} is_address={asked.ask is not :length}/>
  } else {
    <Choices commands={keys.commands(asked)} first_ward={asked.length}/>
  }
}

pub view Field(label: Str, is_address: Bool) {
  // A new question clears this, by the card's key in drill_screen.stet.
  var typed = ""
  var problem: Text? = none

  fn check() {
    session.submit(@typed) catch reason {
      @problem = asking.retype(reason)
      Window.focus("answer")
    }
  }

  // In many countries, a phone's number pad has a comma and no dot.
  fn take_input(text: Str) {
    @typed = text.replace(",", ".")
    @problem = none
  }

  <form id="controls" class="field" on.submit={check()}>
    <label for="answer">{label}</label>
    <div class="entry">
      <input
        id="answer"
        class="mono"
        class.short={not is_address}
        inputmode="decimal"
        autocomplete="off"
        spellcheck="false"
        autofocus
        placeholder={if is_address { "_._._._" }}
        aria-invalid={@problem is not none}
        aria-describedby="retype"
        value={@typed}
        on.input={take_input(value)}
      />
      <button class="primary">"Check"</button>
    </div>
    if @problem is some(problem) {
      <p id="retype" role="alert">"{problem} Try typing it again. This wasn’t counted."</p>
    }
  </form>
}

// The focus goes to the group and not to a button, so that a stray Enter can't answer.
view Choices(commands: [Command<Reply>], first_ward: Int) {
  <div
    id="controls"
    class="choices"
    class.pair={commands[0].id is not :route(_)}
    role="group"
    aria-labelledby="question"
    tabindex="-1"
    autofocus
  >
    for index, command in commands key index {
      <button
        class="choice"
        aria-label={command.label}
        on.click={if not focus.is_repeat(event) { session.choose(command.id) }}
      >
        <span class="wide-only"><shortcuts.KeyCaps keys={command.keys}/></span>
        if command.id is :route(route) {
          ward = wards[(first_ward + index) % wards.size]
          <span class="mono">{command.label}</span>
          <small>
            if route == routes.default_route { "Default route" } else { "To {ward}" }
          </small>
        } else if command.id is :sides(_) {
          {command.label}
        } else if command.id == :inside(true) {
          "Yes, the same block"
        } else {
          "No, different blocks"
        }
      </button>
    }
  </div>
}
