// The tabs of a day, and which of them is open.
pub table Section | label: Str {
  tally           | "Tally"
  pay             | "Pay"
  shed            | "Shed"
  rates           | "Rates"
  payday          | "Payday"
  season          | "Season"
}

pub var current = Section.tally

pub fn open(section: Section) { @current = section }
