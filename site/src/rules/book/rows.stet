// Finds the day of a row of the week, and adds, removes, moves and ticks the rows.
part of book

fn Book.place_of(self, row: Row) -> (Size, Size) {
  claim @kinds[result.0].id == row.kind_id and @kinds[result.0].days[result.1].id == row.day_id

  place_of(@kinds, row) else panic("each row of the week has its day")
}

pub fn Book.kind_of(self, row: Row) -> read Kind { @kinds[@place_of(row).0] }

pub fn Book.day_of(self, row: Row) -> read Day {
  (kind_at, day_at) = @place_of(row)
  @kinds[kind_at].days[day_at]
}

// Another tab may have just filled the week or removed the day, and then this changes nothing.
pub fn Book.add_row(edit self, kind_id: Int, day_id: Int) {
  claim @week.rows[..old @week.rows.size] == old @week.rows
  claim every added in @week.rows[old @week.rows.size..] {
    (added.kind_id, added.day_id, added.is_bank_shut) == (kind_id, day_id, false)
      and every row in old @week.rows { row.id != added.id }
  }

  row = Row { id: next_id(@week.rows.map(it => it.id)), kind_id, day_id }
  if has_day(@kinds, row) and not @week.is_full() { @week.rows.push(row) }
}

pub fn Book.remove_row(edit self, id: Int) { @week.rows.retain(row => row.id != id) }

// The row changes places with the one that's this many places after it, if there is one.
pub fn Book.move_row(edit self, id: Int, places: Int) {
  at = @week.rows.find_where(row => row.id == id) else return
  if 0 <= at + places < @week.rows.size { @week.rows.swap(at, at + places) }
}

pub fn Book.set_bank_shut(edit self, id: Int, is_shut: Bool) {
  for edit row in @week.rows {
    if row.id == id { row.is_bank_shut = is_shut }
  }
}

// Leaves just these kinds, and the rows that still have a day. The rows go first, so that none is
// ever without one.
fn Book.keep_only(edit self, take kinds: List<Kind>) {
  claim @kinds == kinds and @week.rows == old @week.rows.filter(row => has_day(kinds, row))

  @week.rows.retain(row => has_day(kinds, row))
  @kinds = kinds
}
