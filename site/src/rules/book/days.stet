// Adds and removes days, and kinds of day.
part of book

pub fn Kind.add_day(edit self, entries: [Entry]) {
  claim @days.size == old @days.size + 1 and @days[..@days.size - 1] == old @days
  claim @days[@days.size - 1].entries == entries
  claim every day in old @days { day.id != @days[@days.size - 1].id }

  id = next_id(@days.map(day => day.id))
  @days.push(Day { id, name: "Day {id}", entries })
}

fn blank_kind(id: Int, name: Str) -> Kind {
  Kind { id, name, days: [Day { id: 1, name: "Day 1" }] }
}

pub fn Book.add_kind(edit self) {
  claim @kinds.size == old @kinds.size + 1 and @kinds[..@kinds.size - 1] == old @kinds
  claim every kind in old @kinds { kind.id != @kinds[@kinds.size - 1].id }

  id = next_id(@kinds.map(kind => kind.id))
  @kinds.push(blank_kind(id, "New kind of day"))
}

// A kind keeps its last day, and a book its last kind.
fn Kind.without_day(self, id: Int) -> Kind {
  others = @days.filter(day => day.id != id)
  if others.is_empty() { self } else { Kind { ..self, days: others } }
}

pub fn Book.remove_day(edit self, kind_id: Int, day_id: Int) {
  // The day's rows go with it, and the rest stay in order, each with the day that it had.
  claim @week.rows == (old @week).rows.filter(row => {
    (row.kind_id, row.day_id) != (kind_id, day_id) or has_day(@kinds, row)
  })

  claim every row in @week.rows { @day_of(row) == (old self).day_of(row) }

  kinds = @kinds.map(kind => if kind.id == kind_id { kind.without_day(day_id) } else { kind })
  prove every row in @week.rows {
    day_in(kinds, row) == day_in(@kinds, row)
      or ((row.kind_id, row.day_id) == (kind_id, day_id) and not has_day(kinds, row))
  } by {
    at = @place_of(row).0
    prove kinds.find_where(kind => kind.id == row.kind_id) == at
    other_days_stay(@kinds[at].days, day_id, row.day_id)
  }

  prove @week.rows.filter(row => has_day(kinds, row)) == @week.rows.filter(row => {
    (row.kind_id, row.day_id) != (kind_id, day_id) or has_day(kinds, row)
  })

  @keep_only(kinds)
}

pub fn Book.remove_kind(edit self, id: Int) {
  claim identical(self, old self) or @week.rows == old @week.rows.filter(row => row.kind_id != id)
  claim every row in @week.rows { @day_of(row) == (old self).day_of(row) }

  others = @kinds.filter(kind => kind.id != id)
  prove every row in @week.rows {
    day_in(others, row) == if row.kind_id == id { none } else { day_in(@kinds, row) }
  }

  if not others.is_empty() { @keep_only(others) }
}

spec fn day_in(kinds: [Kind], row: Row) -> Day? {
  claim (result is not none) == has_day(kinds, row)
  claim if place_of(kinds, row) is some(place) { result == kinds[place.0].days[place.1] }

  kind = try kinds.first_where(it => it.id == row.kind_id)
  kind.days.first_where(it => it.id == row.day_id)
}

proof fn other_days_stay(days: [Day], gone: Int, id: Int) {
  claim days.filter(day => day.id != gone).first_where(day => day.id == id)
    == if id == gone { none } else { days.first_where(day => day.id == id) }

  if days.size > 0 { other_days_stay(days[..days.size - 1], gone, id) }
}
