test "bins are whole numbers" {
  expect read_bins(" 12 ") == 12 and read_bins("") == 0 and read_bins("999") == 999
  for typed in ["4.5", "-1", "+1", "1000", "six", "1 2", "99999999999999999999"] {
    expect read_bins(typed) is none
  }
}

test "hours can be typed as on a clock or as a decimal" {
  for typed in ["7:30", "7.5", "7,5", " 7.50 ", "07:30"] { expect read_hours(typed) == 450 }
  expect read_hours("8") == 480 and read_hours("24") == 1440 and read_hours(" ") == 0
  expect read_hours(":45") == 45 and read_hours(".75") == 45
  expect read_hours("7.33") == 440 and read_hours("7.67") == 460
}

test "hours that can't be right are refused" {
  for typed in ["7:3", "7:60", "7:", ":", ".", "24:01", "730", "-1", "1e1", "nan", "7:30:00"] {
    expect read_hours(typed) is none
  }
}

test "hours read back as they're shown" (minutes: Minutes) {
  expect read_hours(hours_text(minutes)) == minutes
}

test "any text is either read or refused" (typed: Text) {
  _ = (read_bins(typed), read_hours(typed), likely_clock_time(typed))
}

expect share_text(5) == "5" and share_text(5.5) == "5.50" and share_text(0) == "0"

test "a share reads back as it's shown" (hundredths: u32) {
  expect BinShare.read(share_text(BinShare.units(hundredths))) == BinShare.units(hundredths)
}

// A spreadsheet drops a zero from either end, and some keypads have a comma for the point.
fn spellings(hours: Int, decimals: Int) -> List<Text> {
  full = "{hours}.{decimals.zero_pad(2)}"
  short = full.strip_prefix("0") else full
  [full, " {full} ", full.replace(".", ","), short.strip_suffix("0") else short]
}

test "a clock time that's typed with a point is pointed out, unless it's a usual decimal" {
  (hours, decimals) = (each(0, 7, 23), each(0..100))
  is_doubtful = [5, 10, 15, 20, 30, 35, 40, 45, 55].has(decimals)
  for typed in spellings(hours, decimals) {
    expect likely_clock_time(typed)
      == if is_doubtful { Minutes.of(hours * 60 + decimals) } else { none }
  }
}

test "a whole number, a clock time or a longer decimal isn't pointed out" {
  for typed in ["", "20", "7.", "7:20", "7.005", "7.205", "7.300"] {
    expect likely_clock_time(typed) is none
  }
}

test "the decimal that's offered reads as that very time, and gets no warning itself" {
  minutes: Minutes = 5 * each(0..=24 * 12)
  offered = decimal_hours_text(minutes)
  expect read_hours(offered) == minutes and likely_clock_time(offered) is none
}
