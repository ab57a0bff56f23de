// The days that the supervisor has lined up, to carry the till through. The edits to its rows are
// in book/rows.stet, since a row has to name a day that the book has.
import json { Json }
import ./customer { Amount, Shillings }

pub const most_rows = 14

// A row names its day by id, so it follows any change to that day.
pub data Row { key id: Int, kind_id: Int, day_id: Int, is_bank_shut: Bool = false }

pub data Week { first_cash: Shillings, rows: List<Row> = [] } where rows.size <= most_rows
pub Week is Json

pub fn Week.empty(capital: Amount) -> Week { Week { first_cash: capital / 2 } }

pub fn Week.is_full(self) -> Bool { @rows.size == most_rows }

pub fn Week.has_kind(self, id: Int) -> Bool { @rows.any(row => row.kind_id == id) }
