// The days that the supervisor has lined up, to carry the till through.
import json { Json }
import ./customer { Amount, Shillings }

pub const most_rows = 14

// A row names its day by id, so it follows any change to that day.
pub data Row { key id: Int, kind_id: Int, day_id: Int, is_bank_shut: Bool = false }

pub data Week { first_cash: Shillings, rows: List<Row> = [] } where rows.size <= most_rows
pub Week is Json

pub fn Week.empty(capital: Amount) -> Week { Week { first_cash: capital / 2 } }

pub fn Week.is_full(self) -> Bool { @rows.size == most_rows }

pub fn Week.has_kind(self, id: Int) -> Bool { @rows.any(row => row.kind_id == id) }

pub fn Week.remove(edit self, id: Int) { @rows.retain(row => row.id != id) }

// The row changes places with the one that's this many places after it, if there is one.
pub fn Week.move(edit self, id: Int, places: Int) {
  at = @rows.find_where(row => row.id == id) else return
  if 0 <= at + places < @rows.size { @rows.swap(at, at + places) }
}

pub fn Week.set_bank_shut(edit self, id: Int, is_shut: Bool) {
  for edit row in @rows {
    if row.id == id { row.is_bank_shut = is_shut }
  }
}
