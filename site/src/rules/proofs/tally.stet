part of tally

proof fn blank_lines_add_no_work(after: [Crew], before: [Crew], id: CrewId) {
  require adds_blank_lines(after, before)
  claim identical(after.filter(crew => has_work(crew)), before.filter(crew => has_work(crew)))
  claim identical(
    after.filter(crew => crew.id != id and has_work(crew)),
    before.filter(crew => crew.id != id and has_work(crew)),
  )
}

proof fn narrow_filter(a: [Crew], b: [Crew], wide: fn(Crew) -> Bool, narrow: fn(Crew) -> Bool) {
  require identical(a.filter(wide), b.filter(wide))
  require every crew in a + b {
    if narrow(crew) { wide(crew) }
  }

  claim identical(a.filter(narrow), b.filter(narrow))

  filter_twice(a, wide, narrow)
  filter_twice(b, wide, narrow)
}

proof fn filter_twice(crews: [Crew], wide: fn(Crew) -> Bool, narrow: fn(Crew) -> Bool) {
  require every crew in crews {
    if narrow(crew) { wide(crew) }
  }

  claim identical(crews.filter(wide).filter(narrow), crews.filter(narrow))

  if crews.size > 0 { filter_twice(crews[..crews.size - 1], wide, narrow) }
}

proof fn first_is_in_filter(crews: [Crew], id: CrewId) {
  claim identical(crews.first_where(it => it.id == id), crews.filter(it => it.id == id).first())
}
