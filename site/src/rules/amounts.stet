// Amounts, as spreadsheets write them and as the page shows them.

// Every total is an exact decimal, so that no rounding can open a gap between the steps.
pub type Amount = Decimal(4)

const currency_signs: List<Text> = ["$", "€", "£", "¥", "₹"]

pub data Parsed { amount: Amount, is_rounded: Bool = false }

// Reads a cell such as "1,200.50", "-$3" or "(45.00)". With a decimal comma, the point and the
// comma trade places.
pub fn parse(cell: Str, has_decimal_comma: Bool = false) -> Parsed? {
  (is_negative, digits) = without_signs(cell)
  (point, separator) = if has_decimal_comma { (",", ".") } else { (".", ",") }
  (grouped, after_point) = digits.cut_text(point)
  fraction = after_point else ""
  if grouped.is_empty() and fraction.is_empty() { return none }
  if not are_digits(fraction) { return none }

  whole = try ungrouped(grouped, separator)
  var amount = try Amount.read("{whole}.{fraction.pad_end(4, '0').first_bytes(4)}")
  if fraction.size > 4 and fraction[4] >= '5' { amount = try amount.checked_add(0.0001) }
  Parsed {
    amount: if is_negative { -amount } else { amount },
    is_rounded: fraction.size > 4 and fraction.bytes[4..].any(digit => digit != '0'),
  }
}

// The currencies' signs that are in any of these cells, in an order that sorting them can't change.
pub fn currencies_in(cells: [Text]) -> List<Text> {
  currency_signs.filter(sign => cells.any(cell => cell.contains(sign)))
}

// A web page writes an amount with no-break spaces.
pub fn with_plain_spaces(text: Str) -> Text {
  if text.bytes.is_ascii() { text } else { text.replace("\u{a0}", " ").replace("\u{202f}", " ") }
}

// Takes off a currency's sign, and a minus sign or an accountant's parentheses.
fn without_signs(cell: Str) -> (Bool, Text) {
  // A space is left in its place, so that "5€50" is never taken for 550.
  var text = with_plain_spaces(cell)
  for sign in currency_signs {
    if text.contains(sign) { text = text.replace(sign, " ") }
  }

  bare = text.trim()
  if bare.strip_prefix("(")?.strip_suffix(")") is some(inside) { return (true, inside.trim()) }
  if (bare.strip_prefix("-") else bare.strip_prefix("−")) is some(rest) {
    return (true, rest.trim())
  }

  (false, (bare.strip_prefix("+") else bare).trim())
}

// Separators have to mark thousands, so that "1,5" is never taken for fifteen.
fn ungrouped(whole: Str, separator: Str) -> Text? {
  if are_digits(whole) {
    return if whole.is_empty() { "0" } else { whole }
  }

  groups = whole.split_text(separator).list()
  if not groups.all(group => are_digits(group)) { return none }
  if not 1 <= groups[0].size <= 3 or groups[0].starts_with("0") { return none }
  if groups[1..].any(group => group.size != 3) { return none }
  groups.join("")
}

fn are_digits(text: Str) -> Bool { text.bytes.all(byte => byte.is_digit()) }

// Writes all of an amount, with at least `places` decimals. Nothing is rounded away, so the figures
// on the screen add up just as the amounts do.
pub fn show(amount: Amount, places: Size = 0) -> Text {
  units = amount.units
  var fraction = (units % 10_000).abs().zero_pad(4)
  while fraction.size > places and fraction.ends_with("0") { fraction.truncate(fraction.size - 1) }
  sign = if amount < 0 { "−" } else { "" }
  point = if fraction.is_empty() { "" } else { "." }
  "{sign}{(units / 10_000).abs().with_commas()}{point}{fraction}"
}

// Without the commas between thousands, for wherever one could be taken for a decimal mark.
pub fn show_ungrouped(amount: Amount) -> Text { show(amount).replace(",", "") }

pub fn show_change(amount: Amount, places: Size = 0) -> Text {
  if amount > 0 { "+{show(amount, places)}" } else { show(amount, places) }
}
