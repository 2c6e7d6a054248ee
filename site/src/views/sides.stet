import ../rules/pairs { Side }
import ../rules/wording
import ../state

// A side is known everywhere by its name, its letter and the shape that the letter is in.
pub view SideName(side: Side, is_brief: Bool = false) {
  <span class="side-name">
    <span class="side-mark {side.name}" aria-hidden="true">{wording.letter(side)}</span>
    <span class="name" class.sr-only={is_brief}>{state.names.of(side)}</span>
  </span>
}
