// The controls with which a question is answered.
import ../rules/block { Block }
import ../rules/question { Question, Reply }
import ../rules/routes
import ../session
import ../words/asking

const wards: List<Text> = [
  "Radiology", "Intensive care", "Pharmacy", "Pathology", "Maternity", "Emergency", "Surgery",
]

pub view WholeAnswer(asked: Question) {
  match asked.ask {
    :neighbor(_) => <YesOrNo/>
    :route(_, table) => <RouteChoices table={table}/>
    else => <Field label={asking.kind_name(asked.kind())} is_address={true}/>
  }
}

pub view Field(label: Str, is_address: Bool) {
  var typed = ""
  var problem: Text? = none

  fn check() {
    session.submit(@typed) catch reason {
      @problem = asking.retype(reason)
      Window.focus("answer")
    }
  }

  // In many countries, a phone's number pad has a comma and no dot.
  fn take_input(text: Str) {
    @typed = text.replace(",", ".")
    @problem = none
  }

  <form class="field" on.submit={check()}>
    <label for="answer">{label}</label>
    <div class="entry">
      <input
        id="answer"
        class="mono"
        class.short={not is_address}
        inputmode="decimal"
        autocomplete="off"
        spellcheck="false"
        autofocus
        placeholder={if is_address { "_._._._" }}
        aria-invalid={@problem is not none}
        aria-describedby="retype"
        value={@typed}
        on.input={take_input(value)}
      />
      <button class="primary">"Check"</button>
    </div>
    if @problem is some(problem) {
      <p id="retype" role="alert">"{problem} Try typing it again. This wasn’t counted."</p>
    }
  </form>
}

// The focus goes to the group and not to a button, so that a stray Enter can't answer.
view YesOrNo() {
  <div class="choices pair" role="group" aria-labelledby="question" tabindex="-1" autofocus>
    <Choice reply={:inside(true)} label="Yes">"Yes, the same block"</Choice>
    <Choice reply={:inside(false)} label="No">"No, different blocks"</Choice>
  </div>
}

view RouteChoices(table: [Block]) {
  <div class="choices" role="group" aria-labelledby="question" tabindex="-1" autofocus>
    for index, route in table key index {
      <Choice reply={:route(route)} label="{route}">
        <span class="mono">"{route}"</span>
        <small>
          if route == routes.default_route {
            "Default route"
          } else {
            {wards[(table[0].prefix + index) % wards.size]}
          }
        </small>
      </Choice>
    }
  </div>
}

// The second half of a double click on Next may land here, and isn't an answer.
view Choice(reply: Reply, label: Str, children: view()) {
  <button
    class="choice"
    aria-label={label}
    on.click={if event.click_count < 2 { session.choose(reply) }}
  >
    children()
  </button>
}
