// The walk as a waterfall that runs down the page, with a line for each step.
import extra/sortable { Sortable }
import ../rules/amounts { Amount }
import ../rules/charts { Lane, Scale }
import ../rules/marks
import ../rules/pairs { Side }
import ../rules/roundings { Figure }
import ../rules/setups { Clause }
import ../rules/walks { Part, Step }
import ../rules/wording
import ../state
import ./rows
import ./sides { SideName }
import ./swatches { Swatch }

live scale = Scale(state.comparison.walk)

pub view Chart() {
  <div class="chart" style.--longest-label="{longest_label()}">
    <div class="line heads" aria-hidden="true">
      <span>"Difference"</span>
      <span class="track">"Rows gained and lost"</span>
      <span class="change">"Change"</span>
      <span class="running">"So far"</span>
    </div>
    <TotalLine side={:left}/>
    <Sortable
      class="steps"
      label="Steps"
      items={state.comparison.differences}
      id={clause => clause}
      name={clause => wording.title(state.setup, clause)}
      by_handle_only={true}
      on.move={move_step(value)}
    >
      view row(clause) { <StepLine clause={clause}/> }
    </Sortable>
    <TotalLine side={:right}/>
  </div>
  <p class="caption">
    "Click a step's title to see its rows."
    if @scale.is_broken() {
      " The two totals' bars are broken, so that the steps are large enough to see."
    }
    if state.comparison.differences.size > 1 {
      " Each row is counted once, so a figure under “So far” may not be what a report would give with"
      " just those clauses changed. The Agreement tab totals any mix of clauses."
    }
  </p>
}

fn move_step(move: sortable.Move<Clause>) {
  var order = copy state.comparison.differences
  move.apply(edit order, clause => clause)
  state.change_setup(setup => setup.order = order)
}

view TotalLine(side: Side) {
  live total = state.total(side)
  live bar = @scale.bar(0, @total)

  <div class="line total">
    <SideName side={side}/>
    <div class="track" aria-hidden="true">
      <Thread at={@total} is_hidden={side == :left}/>
      <div
        class="total-bar {side.name}"
        class.broken={@scale.is_broken()}
        class.negative={@total < 0}
        style.margin-left="{@bar.left}%"
        style.width="{@bar.width}%"
      ></div>
      <Thread at={@total} is_hidden={side == :right}/>
    </div>
    <span class="running">{state.figures.show(state.figures.total(side))}</span>
  </div>
}

view StepLine(clause: Clause) {
  at = state.comparison.differences.find(clause) else return
  step = state.comparison.walk.steps[at]
  shown = state.figures.steps[at]

  <div class="line step">
    <div class="about">
      <button class="link title" on.click={rows.bring_up(:step(clause))}>
        "{at + 1}. {wording.title(state.setup, clause)}"
      </button>
      for side in Side.all {
        <small>
          <SideName side={side} is_brief={true}/>
          <span class="phrase">{wording.phrase(state.setup, clause, side)}</span>
        </small>
      }
    </div>
    <Lanes step={step} figures={shown.bars}/>
    <span class="change">{state.figures.show_change(shown.change)}</span>
    <span class="running">{state.figures.show(shown.after)}</span>
  </div>
}

view Lanes(step: Step, figures: [Figure]) {
  live lanes = charts.lanes(step)

  <div class="track">
    <Thread at={step.before}/>
    for at, lane in @lanes key lane.part.kind { <LaneBar lane={lane} figure={figures[at]}/> }
    if @lanes.is_empty() {
      <div class="lane" style.--end="{@scale.percent(step.before)}%">
        <span class="lane-label muted">"no rows move"</span>
      </div>
    }
    <Thread at={step.after}/>
  </div>
}

view LaneBar(lane: Lane, figure: Figure) {
  bar = @scale.bar(lane.from, lane.to)

  <div class="lane" style.--end="{bar.left + bar.width}%">
    <span class="lane-label">
      <b>{lane.part.rows.with_commas()}</b>{words_for(lane.part, figure)}
    </span>
    <Swatch
      kind={lane.part.kind}
      class="bar"
      style.margin-left="{bar.left}%"
      style.width="{bar.width}%"
    />
  </div>
}

// What comes after the number of rows in a bar's label.
fn words_for(part: Part, figure: Figure) -> Text {
  amount: Text = if state.setup.adds_amounts() {
    " ({state.figures.show_change(figure)})"
  } else {
    ""
  }

  " {marks.label(part.kind)}{amount}"
}

// The style sheet keeps room beside the bars for this many characters.
fn longest_label() -> Int {
  var longest = 0
  for at, step in state.comparison.walk.steps {
    for place, lane in charts.lanes(step) {
      words = words_for(lane.part, state.figures.steps[at].bars[place])
      longest = max(longest, "{lane.part.rows.with_commas()}{words}".char_count())
    }
  }

  longest
}

// The line that carries the running total from one bar to the next.
view Thread(at: Amount, is_hidden: Bool = false) {
  <div class="thread" class.hidden={is_hidden} style.margin-left="{@scale.percent(at)}%"></div>
}
