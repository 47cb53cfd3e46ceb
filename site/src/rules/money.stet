// Sums of money are whole dollars, as they are on a policy's declarations page.

pub const max_dollars = 10_000_000_000

pub type Dollars = Int where 0 <= it <= max_dollars

pub fn dollars(amount: Int) -> Text {
  if amount < 0 { "−${(-amount).with_commas()}" } else { "${amount.with_commas()}" }
}

// Shows a difference, which always has its sign unless it's nothing.
pub fn signed(amount: Int) -> Text {
  if amount > 0 { "+{dollars(amount)}" } else { dollars(amount) }
}

// Shortens a sum to about three digits, for a chart or a narrow cell.
pub fn brief(amount: Int) -> Text {
  if amount < 0 { return "−{brief(-amount)}" }
  if amount < 1000 { return dollars(amount) }
  if amount < 999_500 { return "${in_units_of(amount, 1000)}K" }
  "${in_units_of(amount, 1_000_000)}M"
}

fn in_units_of(amount: Int, unit: Int) -> Text {
  step = if amount >= 100 * unit { 100 } else if amount >= 10 * unit { 10 } else { 1 }
  rounding = unit / 100 * step
  from_hundredths((amount + rounding / 2) / rounding * step)
}

// Writes 250 as "2.5" and 300 as "3".
pub fn from_hundredths(hundredths: Int) -> Text {
  (whole, part) = (hundredths / 100, hundredths % 100)
  if part == 0 { return whole.with_commas() }
  if part % 10 == 0 { "{whole}.{part / 10}" } else { "{whole}.{part.zero_pad(2)}" }
}

// Reads a sum as a broker would type it: "$1,250,000", "250k" or "1.5m".
pub fn read_dollars(typed: Str) -> Dollars? {
  lower = typed.trim().lower_ascii()
  number = (lower.strip_prefix("$") else lower).trim()
  if number.strip_suffix("k") is some(count) { return Dollars.of(try read_scaled(count, 3)) }
  if number.strip_suffix("m") is some(count) { return Dollars.of(try read_scaled(count, 6)) }
  Dollars.of(try read_scaled(number, 0))
}

// Reads a decimal number and moves its point right by `places`. Nothing is rounded, so this is
// none if a fraction would be left.
pub fn read_scaled(typed: Str, places: Size) -> Int? {
  (whole, after_point) = typed.trim().cut('.')
  fraction = (after_point else "").pad_end(places, fill: '0')
  if not has_sound_commas(whole) or not fraction.bytes[places..].all(c => c == '0') { return none }
  "{whole.replace(",", "")}{fraction.first_bytes(places)}".parse_digits(10)
}

// "1,50" may be a slip for 1,500 or for 1.50, so commas have to set off groups of three.
fn has_sound_commas(whole: Str) -> Bool {
  groups = whole.split(',').list()
  not whole.is_empty() and not groups[0].is_empty() and groups[1..].all(group => group.size == 3)
}

// Rounds up to two significant digits, so 1,025,000 becomes 1,100,000.
pub fn round_up(amount: Int) -> Int {
  var unit = 1
  while amount / unit >= 100 { unit *= 10 }
  amount.ceil_div(unit) * unit
}
