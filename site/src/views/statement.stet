// The agreed definition, and its total beside the two that it replaces.
import ../rules/agreements
import ../rules/amounts { Amount }
import ../rules/definitions { Definition }
import ../rules/pairs { Side }
import ../rules/statements { Statement }
import ../state
import ./hints { Hint }
import ./sharing { CopyButton }

pub view StatementPanel() {
  live statement = Statement(state.setup, state.names)
  live agreed = @statement.agreed
  live open = agreements.open_clauses(state.setup).size

  <section class="panel statement" class.draft={@agreed is none}>
    <header>
      <h2>
        if @agreed is none { "The definition so far" } else { "The agreed definition" }
      </h2>
    </header>
    <blockquote>
      <p>{@statement.opening}</p>
      <ul>
        for at, line in @statement.lines() key at { <li>{line}</li> }
      </ul>
      for note in @statement.notes { <p class="fine-print">{note}</p> }
    </blockquote>
    <div class="result" role="status">
      if @agreed is some(definition) {
        <AgreedTotal definition={definition}/>
      } else {
        <p>"{@open.with_noun("difference has", "differences have")} no side chosen yet."</p>
      }
    </div>
    <div>
      <CopyButton text={@statement.text()} is_disabled={@agreed is none}>
        "Copy the definition"
      </CopyButton>
    </div>
  </section>
}

view AgreedTotal(definition: Definition) {
  live total = definition.total(state.sheet)
  live newcomers = count_newcomers(definition)

  <p class="agreed-total">{state.show(@total)}</p>
  <p>"That's {compared(@total, :left)}, and {compared(@total, :right)}."</p>
  if @newcomers > 0 {
    <Hint>"This mix keeps {@newcomers.with_noun("row", "rows")} that both reports leave out."</Hint>
  }
}

fn compared(total: Amount, side: Side) -> Text {
  gap = total - state.total(side)
  relation = if gap == 0 {
    "the same as"
  } else {
    "{state.show(gap.abs())} {if gap > 0 { "above" } else { "below" }}"
  }

  "{relation} {state.names.of(side)}"
}

// Taking the looser side of two clauses can let in rows that nobody meant to count.
fn count_newcomers(definition: Definition) -> Int {
  kept = Side.all.map(side => state.setup.definition(side).keeps(state.sheet))
  var count = 0
  for row, is_kept in definition.keeps(state.sheet) {
    if is_kept and not kept[0][row] and not kept[1][row] { count += 1 }
  }

  count
}
