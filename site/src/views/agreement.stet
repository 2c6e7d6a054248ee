// Choosing a side for each difference, beside the definition that comes of it.
import ../rules/agreements
import ../rules/amounts { Amount }
import ../rules/pairs { Side }
import ../rules/setups { Clause }
import ../rules/wording
import ../state
import ./sides { SideName }
import ./statement { StatementPanel }

pub view AgreementPanels() {
  <div class="agreement">
    if not state.differences.is_empty() { <Choices/> }
    <StatementPanel/>
  </div>
}

view Choices() {
  live differences = state.differences

  <section class="panel">
    <header><h2>"Choose a side for each difference"</h2></header>
    for at, clause in @differences key clause { <Choice number={at + 1} clause={clause}/> }
    <div class="row">
      for side in Side.all {
        <button class="small" on.click={choose_all(side)}>"All from {state.names.of(side)}"</button>
      }
      <button class="small ghost" on.click={choose_all(none)}>"Clear the choices"</button>
    </div>
  </section>
}

fn choose_all(side: Side?) {
  state.change_setup(setup => {
    for clause in setup.differences() { agreements.choose(edit setup, clause, side) }
  })
}

view Choice(number: Int, clause: Clause) {
  <fieldset>
    <legend>"{number}. {wording.title(state.setup, clause)}"</legend>
    for side in Side.all { <Wording number={number} clause={clause} side={side}/> }
  </fieldset>
}

view Wording(number: Int, clause: Clause, side: Side) {
  live is_chosen = agreements.choice(state.setup, clause) == side
  live total = if @is_chosen { none } else { total_if_chosen(clause, side) }

  <label class="wording" class.chosen={@is_chosen}>
    <input
      type="radio"
      name="choice-{number}"
      checked={@is_chosen}
      on.change={state.change_setup(setup => agreements.choose(edit setup, clause, side))}
    />
    <span class="words">
      <span class="heading">
        <SideName side={side}/>
        if @is_chosen { <small class="tag">"Chosen"</small> }
        if @total is some(amount) {
          <small class="would">"would give {state.show(amount)}"</small>
        }
      </span>
      <span class="phrase">{wording.phrase(state.setup, clause, side)}</span>
    </span>
  </label>
}

// It's none while another clause is open, since the total depends on that too.
fn total_if_chosen(clause: Clause, side: Side) -> Amount? {
  var trial = copy state.setup
  agreements.choose(edit trial, clause, side)
  agreements.definition(trial)?.total(state.sheet)
}
