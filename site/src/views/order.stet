// Says which rows the order of the steps matters to.
import icons { Icon }
import ../rules/row_text
import ../state
import ./rows

pub view OrderNotes() {
  live dependent = state.comparison.walk.shares.count(share => share.depends_on_order)
  live canceled = state.outcomes.count(outcome => outcome == :cancels_out)

  <div class="order-notes">
    <div class="note">
      <Icon name={icons.shuffle}/>
      if @dependent == 0 {
        <p>"No step depends on the order. Each would move the same rows wherever it came."</p>
      } else {
        <p>
          <button class="link" on.click={rows.bring_up(:order_dependent)}>
            "{@dependent.with_noun("row depends", "rows depend")} on the order of the steps."
          </button>
          " A row that several differences affect is counted once, at the step that settles it. "
          "How much of its amount each difference explains depends on their order. Drag a step to "
          "another place and such a row may change steps or stay where it is. The gap stays the same."
        </p>
      }
    </div>
    if @canceled > 0 {
      <div class="note">
        <Icon name={icons.circle_slash_2}/>
        <p>
          <button class="link" on.click={rows.bring_up(:canceled_out)}>
            {row_text.canceled(@canceled)}
          </button>
          " {row_text.canceling_explained}"
        </p>
      </div>
    }
  </div>
}
