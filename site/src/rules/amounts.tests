import ./conditions

fn amount_in(cell: Str, has_decimal_comma: Bool) -> Amount? {
  parse(cell, has_decimal_comma)?.amount
}

test amount_in {
  "12", false                   => 12
  "1,200.50", false             => 1200.5
  "-$3", false                  => -3
  "+$3", false                  => 3
  "$-3", false                  => -3
  "(45.00)", false              => -45
  ".5", false                   => 0.5
  "007", false                  => 7
  "1.200,50 €", true            => 1200.5
  "0,125", true                 => 0.125
  "0,125", false                => none
  "1,5", false                  => none
  "1.5", true                   => none
  "5€50", true                  => none
  "$5$6", false                 => none
  "1.2.3", false                => none
  "", false                     => none
  "-", false                    => none
  "n/a", false                  => none
  "2026-03-09", false           => none
  "99999999999999999999", false => none
}

test "a fifth decimal is rounded, and the rounding is reported" {
  expect parse("0.30000000000000004") == Parsed { amount: 0.3, is_rounded: true }
  expect parse("-0.99995") == Parsed { amount: -1, is_rounded: true }
  expect parse("0.250000") == Parsed { amount: 0.25 }
}

test show_change {
  1234.5, 2 => "+1,234.50"
  -0.125, 2 => "−0.125"
  0, 0      => "0"
  100, 0    => "+100"
}

test "what is shown reads back exactly" (units: i32) {
  amount = Amount.units(units)
  expect parse(show(amount, each(0, 2))) == Parsed { amount }
}

// It can be typed as a filter's limit, and it has no positive twin.
expect show(Amount.units(Int.min_value())) == "−922,337,203,685,477.5808"

test "a currency's sign may stand on either side of the digits, and never among them" (units: u32) {
  digits = show(Amount.units(units))
  sign = each(currency_signs)
  for at in 0..=digits.size {
    cell = "{digits[..at]}{sign}{digits[at..]}"
    expected = if at == 0 or at == digits.size { some(Amount.units(units)) } else { none }
    expect amount_in(cell, false) == expected
    for negative in ["-{cell}", "({cell})"] {
      expect amount_in(negative, false) == expected.map(amount => -amount)
    }
  }
}

table Space | text: Str {
  absent    | ""
  ordinary  | " "
  no_break  | "\u{a0}"
  narrow    | "\u{202f}"
}

// Puts one of the spaces at each bar, and at the end.
fn spaced(pattern: Str, spaces: [Space]) -> Text {
  var text = ""
  for at, part in pattern.split('|').list() { text.add("{part}{spaces[at].text}") }
  text
}

test "a cell or a limit reads the same with any kind of space" (
  spaces: [Space; 6],
  has_comma: Bool,
) {
  ordinary = spaces.map(space => if space == :absent { Space.absent } else { :ordinary })
  for pattern in [
    "|12,50|€", "|$|1.5", "|-|£|3", "|(|¥|45|)", "|+|7|₹", "|−|2", "|-|2.5", "|1|200|,|50",
  ] {
    (cell, plain) = (spaced(pattern, spaces), spaced(pattern, ordinary))
    expect parse(cell, has_comma) == parse(plain, has_comma)
    expect conditions.read_limit(cell) == conditions.read_limit(plain)
  }

  expect (parse(spaced("1|200", spaces), has_comma) is none) == (spaces[0] != :absent)
}
