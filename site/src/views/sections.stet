// The page's tabs, and which of them is open. Payday and Season are about more than the open day.
pub table Section | label: Str | is_for_one_day: Bool {
  tally           | "Tally"    | true
  pay             | "Pay"      | true
  shed            | "Shed"     | true
  rates           | "Rates"    | true
  payday          | "Payday"   | false
  season          | "Season"   | false
}

pub var current = Section.tally

pub fn open(section: Section) { @current = section }

pub fn shows_day() -> Bool { @current.is_for_one_day }
