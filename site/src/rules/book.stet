// Everything that the supervisor has entered about one agent. This file has its shape and its
// settings, and each part in book/ has one thing that's done with it.
import json { Json }
import ./customer { Amount, Customer, Shillings }
import ./tariff { Tariff }
import ./terms { Terms }
import ./till { Rounding }
import ./week { Row, Week }

part book/advice, book/customers, book/days, book/files, book/lineup, book/made_up, book/rows

// A made-up customer came with the example, or is a copy of one who did. The rest are the
// supervisor's own.
pub data Entry { key id: Int, customer: Customer, is_made_up: Bool = false }
pub Entry is Json { omits_defaults = true }

pub data Day { key id: Int, name: Text, entries: List<Entry> = [] }
pub data Kind { key id: Int, name: Text, days: List<Day> } where days.size > 0

pub data Book {
  shop: Text,
  capital: Amount,
  tariff: Tariff,
  terms: Terms,
  swap_fare: Shillings,
  // The week's swaps and trips are rounded to this.
  rounding: Rounding = 1,
  kinds: List<Kind>,
  week: Week,
} where kinds.size > 0 and week.first_cash <= capital and week.rows.all(row => has_day(kinds, row))

pub fn Day.customers(self) -> List<Customer> { @entries.map(entry => entry.customer) }

// The positions of a row's kind, and of its day in that kind.
fn place_of(kinds: [Kind], row: Row) -> (Size, Size)? {
  kind_at = try kinds.find_where(kind => kind.id == row.kind_id)
  (kind_at, try kinds[kind_at].days.find_where(day => day.id == row.day_id))
}

fn has_day(kinds: [Kind], row: Row) -> Bool { place_of(kinds, row) is not none }

pub fn Book.set_capital(edit self, capital: Amount) {
  // The first morning's cash falls only if it has to, and nothing else changes.
  claim @week == Week { ..old @week, first_cash: min(old @week.first_cash, capital) }
  claim identical(self, Book { ..old self, capital, week: @week })

  @week.first_cash = min(@week.first_cash, capital)
  @capital = capital
}

// Another tab may have just lowered the capital, and then this changes nothing.
pub fn Book.set_first_cash(edit self, cash: Shillings) {
  if cash <= @capital { @week.first_cash = cash }
}

fn next_id(used: [Int]) -> Int {
  claim every id in used { id < result }

  (used.max() else 0) + 1
}

// A book for another agent, with the same settings and kinds of day, but no customers or week.
pub fn Book.blanked(self) -> Book {
  kinds = @kinds.map(kind => blank_kind(kind.id, kind.name))
  Book { ..self, shop: "New shop", kinds, week: Week.empty(@capital) }
}
