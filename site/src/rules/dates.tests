fn date_in(cell: Str, is_day_first: Bool) -> Text {
  if parse(cell, is_day_first) is some(date) { "{date}" } else { "none" }
}

test date_in {
  "2026-03-09", true                   => "2026-03-09"
  "2026/3/9", false                    => "2026-03-09"
  "2026-12-31T23:59:59.5-08:00", false => "2026-12-31"
  "2026-12-31 23:59", false            => "2026-12-31"
  "3/9/2026", false                    => "2026-03-09"
  "3/9/2026", true                     => "2026-09-03"
  "3/9/2026 4:15 PM", false            => "2026-03-09"
  "31.12.26", true                     => "2026-12-31"
  "31.12.99", true                     => "1999-12-31"
  "31/12/2026", false                  => "none"
  "9-MAR-26", false                    => "2026-03-09"
  "Sept 9, 2026", true                 => "2026-09-09"
  "June 9, 2026", true                 => "2026-06-09"
  "2026-02-30", false                  => "none"
  "10.1.12.4", false                   => "none"
  "1,200.50", false                    => "none"
  "20260309", false                    => "none"
  "", false                            => "none"
}

test "what is shown reads back" (days: u16, is_day_first: Bool) {
  date = Date.of(1970, 1, 1)?.plus_days(days) else panic("that's a date")
  expect parse(show(date), is_day_first) == date
}
