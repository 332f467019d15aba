// The quantities on a tally, and how people type them.

pub type Money = Decimal(2)

// The upper limits are far beyond any orchard's. They're there to catch a slip of the finger.
pub type Rate = Money where 0 < it <= 1000, "must be from 0.01 to 1000"
pub type Bins = Int where 0 <= it <= 999
pub type Minutes = Int where 0 <= it <= 24 * 60

// One picker's part of some whole bins.
pub type BinShare = Decimal(2)

// A blank is no bins.
pub fn read_bins(typed: Str) -> Bins? {
  if typed.is_blank() { return 0 }
  Bins.of(try typed.trim().parse_digits(10))
}

// Reads hours as "7:30", "7.5" or "7,5". A blank is no time.
pub fn read_hours(typed: Str) -> Minutes? {
  if typed.is_blank() { return 0 }
  (hours, minutes) = typed.trim().cut(':')
  if minutes is some(digits) { read_clock(hours, digits) } else { read_decimal_hours(hours) }
}

// The minutes need both digits, since "7:3" could be 7:03 or 7:30.
fn read_clock(hours: Str, minutes: Str) -> Minutes? {
  whole = if hours.is_empty() { 0 } else { try hours.parse_digits(10) }
  rest = try minutes.parse_digits(10)
  if minutes.size != 2 or whole > 24 or rest >= 60 { return none }
  Minutes.of(whole * 60 + rest)
}

// This goes to the nearest minute, so that 7.33 is 7:20 and 7.67 is 7:40.
fn read_decimal_hours(typed: Str) -> Minutes? {
  if not typed.bytes.all(byte => byte is '0'..='9' | '.' | ',') { return none }
  hours = try typed.replace(",", ".").to_float()
  Minutes.of(try (hours * 60.0).round().to_int())
}

// Someone who types 7.30 or 7.3 may well mean 7:30, most of all on a phone whose keypad has no
// colon. Returns that time, or none if these are likelier to be decimal hours, as 7.25 and 7.5 are.
pub fn likely_clock_time(typed: Str) -> Minutes? {
  (hours, decimals) = typed.trim().replace(",", ".").cut('.')
  time = try read_clock(hours, (try decimals).pad_end(2, '0'))
  if time % 5 == 0 and time % 60 is not 0 | 25 | 50 { time } else { none }
}

pub fn hours_text(minutes: Int) -> Text { "{minutes / 60}:{(minutes % 60).zero_pad(2)}" }

// Two decimals are enough to read back as the same minute.
pub fn decimal_hours_text(minutes: Minutes) -> Text {
  text = (F64(minutes) / 60.0).to_fixed(2)
  text.strip_suffix("0") else text
}

// Whole bins are written without their decimals.
pub fn share_text(bins: BinShare) -> Text {
  if bins.units % 100 == 0 { "{bins.units / 100}" } else { "{bins}" }
}
