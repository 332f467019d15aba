part of season

proof fn groups_add_up(all: [DaySlip], groups: Map<Text, List<DaySlip>>) {
  require every paid in all { groups.has(name_key(paid.slip.picker)) }
  require every who, own in groups {
    identical(own, all.filter(paid => name_key(paid.slip.picker) == who))
  }

  claim groups.entry_list().sum(entry => entry.value.sum(paid => paid.slip.pay.total.units))
    == all.sum(paid => paid.slip.pay.total.units)

  prove every paid in all { key_of(paid) == name_key(paid.slip.picker) }

  sum_by_groups(all, paid => key_of(paid), groups, paid => paid.slip.pay.total.units)
}

// A sum by groups holds for any key, and its proof gets lost if it looks at how names are matched.
spec fn key_of(paid: DaySlip) -> Text {
  opaque
  name_key(paid.slip.picker)
}
