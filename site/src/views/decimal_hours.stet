// The warning for hours such as 7.30, which are read as a decimal but may have meant 7:30.
import widgets/toasts
import ../rules/amounts

// Only hours can have been entered with decimals, since bins are whole.
pub fn point_out_decimals(entered: [Text]) {
  doubtful =
    entered.filter_map(text => amounts.likely_clock_time(text).map(time => (copy text, time)))
  (first, meant) = doubtful.first() else return
  minutes = amounts.read_hours(first) else panic("these were entered as hours")
  more = if doubtful.size > 1 { " Check {doubtful.size - 1} more like it." } else { "" }
  toasts.show(
    "“{first}” was read as decimal hours, which is {amounts.hours_text(minutes)}.{more} Type {amounts.decimal_hours_text(meant)} if you meant {amounts.hours_text(meant)}.",
    kind: :warning,
    duration: 10s,
  )
}
