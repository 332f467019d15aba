part of payroll

// Whether `names` has one spelling with hours for each picker who has any, or is empty on a day
// with no standby.
spec fn has_each_picker_once(
  names: Set<Text>,
  by_picker: Map<Text, List<Share>>,
  terms: Terms,
) -> Bool {
  (every name in names {
    terms.standby_minutes > 0 and by_picker.get(name) is some(own) and has_hours(own)
  })
    and (every name in names {
      every other in names { name == other or name_key(name) != name_key(other) }
    })
    and every picker, own in by_picker {
      if terms.standby_minutes > 0 and has_hours(own) {
        any name in names { name_key(name) == name_key(picker) }
      }
    }
}

spec fn follows_names(slip: Slip, names: Set<Text>, terms: Terms) -> Bool {
  slip.pay.standby_minutes == (if names.has(slip.picker) { terms.standby_minutes } else { 0 })
    and (slip.pay.work_minutes > 0) == has_hours(slip.shares)
}

proof fn standby_comes_once(
  all: [Slip],
  by_picker: Map<Text, List<Share>>,
  names: Set<Text>,
  terms: Terms,
) {
  require has_each_picker_once(names, by_picker, terms)
  require all.all_distinct(slip => slip.picker)
  require every slip in all {
    by_picker.get(slip.picker) is some(own) and identical(slip.shares, own)
  }

  require every picker, _ in by_picker {
    any slip in all { slip.picker == picker }
  }

  require every slip in all { follows_names(slip, names, terms) }
  claim has_standby_once(all, terms)
}
