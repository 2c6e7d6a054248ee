// Where the table comes from, as the browser saves it, and why a tab may have none.
import json { Json }
import ./columns { Notation }
import ./examples
import ./sheets { Sheet }

pub type Source =
  | example
  | pasted(text: Text, notation: Notation)
  // It stands for a table that's too large to save, which only the tabs that opened it have.
  | unsaved(checksum: u32, notation: Notation)
  // No tab has a table. What's saved doesn't record why, so `absence` works that out.
  | missing

pub Source is Json

pub fn Source.sheet(self) -> Sheet {
  match self {
    :example => Sheet.read(examples.orders)
    :pasted(text, notation) => Sheet.read(text, notation)
    :unsaved(_, _) | :missing => Sheet.empty()
  } catch _ {
    Sheet.empty()
  }
}

// Why a tab has no table to show. The last two are only known until it's reloaded.
pub type Absence = not_pasted | not_kept | too_large_in_other_tab | forgotten_in_other_tab

// Forgetting a table removes the work that was done on it too. So work that has outlasted its table
// means that the table was lost: a paste was cut short, or an earlier release had no room for it.
pub table absence(source: Source, is_from_other_tab: Bool, has_own_work: Bool) -> Absence {
  :unsaved(_, _) | true  | _     => :too_large_in_other_tab
  :unsaved(_, _) | false | _     => :not_kept
  _              | _     | true  => :not_kept
  :missing       | true  | false => :forgotten_in_other_tab
  _              | _     | false => :not_pasted
}
