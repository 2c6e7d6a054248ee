// A date field passes through other dates as it's typed in: 31 November is the 3rd for a moment.
// So what's typed is only applied on Enter, or as the field is left.
import browser
import time { Date }
import ../rules/dates
import ./hints { Hint }

pub view DateField(date: Date?, label: Str, on.change: Date?) {
  // It's text, since a field that's tied to a date empties itself if it's left with half a year.
  var shown = text_of(date)

  // A date that's picked from the calendar is applied at once.
  var is_typing = false

  task follow_date {
    restart on date

    @shown = text_of(date)
  }

  action apply(field: HTMLInputElement) {
    overlap if running

    if not field.validity.valid or @shown == text_of(date) { return }
    next = Date.parse(@shown)
    await end_of_press()
    await on.change(next)
  }

  // A year isn't finished unless it has four digits.
  <input
    type="date"
    aria-label={label}
    min="1000-01-01"
    max="9999-12-31"
    value={edit @shown}
    on.keydown={@is_typing = true}
    on.pointerdown={@is_typing = false}
    on.change={if not @is_typing { apply(field_of(event.handle)) }}
    on.keydown.enter={apply(field_of(event.handle))}
    on.keyup={
      // Tab goes from the last of the date's parts to the calendar's button.
      field = field_of(event.handle)
      if not field.matches(":focus") { apply(field) }
    }
    on.blur={
      // A look at another window doesn't end the typing.
      field = field_of(event.handle)
      if document.active_element == field { return }
      @is_typing = false
      apply(field)
    }
  />
  <div class="unapplied" class.waiting={@shown != text_of(date)}>
    <Hint>
      "Not applied yet, so {in_force(date)}. Finish the date or clear all of it, and press Enter."
    </Hint>
  </div>
}

fn text_of(date: Date?) -> Text { date.map(day => "{day}") else "" }

fn field_of(handle: EventHandle) -> HTMLInputElement {
  browser.event_of(handle)?.target?.as<HTMLInputElement>() else panic("the event is an input's")
}

// Words come and go as a date is applied, which would move a button from under the pointer before
// its click. A select acts as it's pressed, and its list may keep the release to itself.
fn end_of_press() {
  if document.query_selector(":root:active:not(:has(select:active))") is none { return }
  await Window.wait_for(["mouseup", "contextmenu", "dragend"])
}

fn in_force(date: Date?) -> Text {
  if date is some(day) { "{dates.show(day)} is still in force" } else { "no date is in force" }
}
