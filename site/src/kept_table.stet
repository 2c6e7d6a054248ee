// Keeps the one table that this browser's tabs share, even if it's too large to save. It's saved
// apart from the definitions, so that changing a clause doesn't save megabytes again.
import crc
import storage
import ./other_tabs
import ./rules/columns { Notation }
import ./rules/sources { Absence, Source }

live saved = storage.slot(
  "table",
  Source.example,
  shows_notice: false,
  on.outside_change: @is_from_other_tab = true,
)

live rejoining = other_tabs.rejoin(@saved, "table", on.outside_change: @is_from_other_tab = true)

// Whether another tab was the last to change what's saved, since this one was loaded.
var is_from_other_tab = false

// The last table that this tab couldn't save. It's only shown while what's saved stands for it.
data Held { checksum: u32, text: Text }
var held: Held? = none

// What this tab shows. A table that it holds is like any other that was pasted.
pub live source = match (@saved.value, @held) {
  (:unsaved(checksum, notation), some(table)) if table.checksum == checksum =>
    Source.pasted(table.text, notation)
  (shared, _) => shared
}

pub live notation = if @source is :pasted(_, chosen) { chosen } else { Notation {} }
pub live is_lost_on_reload = @saved.value is :unsaved(_, _) or @saved.has_failed

pub fn absence(has_own_work: Bool) -> Absence {
  sources.absence(@source, @is_from_other_tab, has_own_work)
}

pub fn open_example() { replace_with(:example) }

pub fn remove() { replace_with(:missing) }

fn replace_with(next: Source) {
  @saved.set(next)
  @held = none
  @is_from_other_tab = false
}

// If there's no room for the table, this tab holds it, and the others only learn its checksum.
pub fn keep(text: Str, notation: Notation) {
  @saved.set(:pasted(text, notation))
  if not @saved.has_failed { return }
  checksum = crc.crc32(0, text)
  @held = Held { checksum, text }
  @saved.set(:unsaved(checksum, notation))
}
