// How well each prefix length is known, with a row for each octet, and which ones to be asked.
import icons { Icon }
import ../rules/block { Edge }
import ../rules/learner { Learner }
import ../rules/plan { Forms, Scope }
import ../rules/question { Length }
import ../rules/standing { Standing, Strength }
import ../session

table forms_name(forms: Forms) -> Str {
  :only(:lengths) => "Lengths"
  :only(:masks)   => "Masks"
  :both           => "Both"
}

pub view LengthsPanel(learner: Learner, scope: Scope, forms: Forms) {
  <section class="panel side-panel">
    <h2>"Prefix lengths"</h2>
    <p class="hint">
      "Choose a range, or one length to drill by itself, and what the devices show."
    </p>
    <div class="segmented" role="group" aria-label="Range">
      for shortest in plan.range_starts {
        <button
          aria-pressed={scope == :from(shortest)}
          on.click={session.set_scope(:from(shortest))}
        >
          "/{shortest}–30"
        </button>
      }
    </div>
    <div class="segmented forms" role="group" aria-label="What devices show">
      for index, choice in [Forms.only(:lengths), :only(:masks), :both] key index {
        <button aria-pressed={forms == choice} on.click={session.set_forms(choice)}>
          {forms_name(choice)}
        </button>
      }
    </div>
    <div class="tiles">
      for length in question.all_lengths {
        <Tile length={length} standing={learner.standing(length)} scope={scope}/>
      }
    </div>
    <p class="key">
      for strength in [Strength.weak, :learning, :solid] {
        <span><i class="is-{strength.name}"></i>{strength.name}</span>
      }
      if question.all_lengths.any(length => learner.standing(length).owes_only_closing()) {
        <span><Icon name={icons.flag} class="closing"/>"closing check left"</span>
      }
    </p>
  </section>
}

// The dots only count the edges that are settled. To say which they are would give answers away.
view Tile(length: Length, standing: Standing, scope: Scope) {
  live settled = Edge.all.size - standing.owed.size
  live summary = match standing.strength() {
    :untried => "/{length}: not tried yet"
    :weak if standing.owes_only_closing() => "/{length}: weak, only the closing check is left"
    :weak => "/{length}: weak, {@settled} of 4 edges checked"
    else =>
      "/{length}: {standing.strength().name}, {standing.right} right and {standing.missed} missed"
  }

  live is_chosen = scope == :only(length)

  <button
    class="plain tile is-{standing.strength().name}"
    class.unasked={not scope.has(length)}
    aria-label={@summary}
    data-tip={@summary}
    aria-pressed={@is_chosen}
    on.click={if @is_chosen { session.leave_length() } else { session.set_scope(:only(length)) }}
  >
    "{length}"
    if standing.owes_only_closing() {
      <Icon name={icons.flag} class="closing"/>
    } else if standing.is_weak() {
      <span class="dots">
        for dot in 0..4 { <b class.settled={dot < @settled}></b> }
      </span>
    }
  </button>
}
