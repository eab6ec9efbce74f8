// Facts about a history's entries, each proved by induction on them.
part of history

pub proof fn crew_until_is_latest(entries: [Entry], now: Moment) {
  require every entry in entries { entry.at <= now }

  claim every at: Moment {
    if now <= at { identical(crew_until(entries, at), crew_after(entries)) }
  }
}

proof fn crew_until_is_prefix(entries: [Entry], at: Moment, count: Int) {
  require 0 <= count <= entries.size
  require every index in 0..entries.size { (index < count) == (entries[index].at <= at) }

  claim identical(crew_until(entries, at), crew_after(entries[..count]))

  if entries.size > 0 {
    crew_until_is_prefix(entries[..entries.size - 1], at, min(count, entries.size - 1))
  }
}

// `after` is `before` with a drill's sheet put in at `place`.
spec fn has_sheet_added(before: [Entry], after: [Entry], place: Int) -> Bool {
  0 <= place <= before.size
    and after.size == before.size + 1
    and after[place].step is :drill(_)
    and identical(after, before[..place] + [after[place]] + before[place..])
}

proof fn sheet_changes_no_crew(before: [Entry], after: [Entry], place: Int) {
  require has_sheet_added(before, after, place)

  claim identical(crew_after(after), crew_after(before))
  claim every at: Moment { identical(crew_until(after, at), crew_until(before, at)) }

  if place < before.size {
    sheet_changes_no_crew(before[..before.size - 1], after[..before.size], place)
  }
}

proof fn sheet_changes_no_other_drill(
  before: [Entry],
  after: [Entry],
  place: Int,
  name: Name,
  drill: Drill,
) {
  require has_sheet_added(before, after, place)
  require crew_after(before) is not none
  require after[place].step is :drill(sheet) and sheet.drill != name

  claim identical(turnover_after(after, name, drill), turnover_after(before, name, drill))

  if place < before.size {
    sheet_changes_no_crew(before[..before.size - 1], after[..before.size], place)
    sheet_changes_no_other_drill(
      before[..before.size - 1],
      after[..before.size],
      place,
      name,
      drill,
    )
  }
}

pub proof fn absentee_has_missed(entries: [Entry], name: Name, drill: Drill, person: Name) {
  require turnover_after(entries, name, drill) is some(turnover) and turnover.absentees.has(person)

  claim has_missed(entries, name, person)

  if entries.size > 0 {
    earlier = entries[..entries.size - 1]
    if turnover_after(earlier, name, drill) is some(before) and before.absentees.has(person) {
      absentee_has_missed(earlier, name, drill, person)

      // The drill that they missed has the same entries before it, and so the same crew.
      prove every index in 0..earlier.size { identical(earlier[..index], entries[..index]) }
    }
  }
}
