import ../rules/marks
import ../rules/walks { Kind }

// A patch of a kind's pattern. It's never drawn without the kind's label beside it.
pub view Swatch(kind: Kind, ...span) {
  <span
    class="swatch {kind.movement.name} {marks.pattern(kind).name}"
    class.unsettled={kind.depends_on_order}
    aria-hidden="true"
    ...
  ></span>
}
