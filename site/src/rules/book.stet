// Everything that the supervisor has entered about one agent.
import json { Json }
import random { Rng }
import ./crowd
import ./customer { Amount, Customer, Shillings }
import ./tariff { Tariff }
import ./terms { Terms }
import ./till { Bundle }
import ./week { Row, Week }

part book/advice, book/files, book/lineup

// A made-up customer came with the example, or is a copy of one who did. The rest are the
// supervisor's own.
pub data Entry { key id: Int, customer: Customer, is_made_up: Bool = false }
pub Entry is Json { omits_defaults = true }

pub data Day { key id: Int, name: Text, entries: List<Entry> = [] }
pub data Kind { key id: Int, name: Text, days: List<Day> } where days.size > 0

pub data Book {
  shop: Text,
  capital: Amount,
  tariff: Tariff,
  terms: Terms,
  swap_fare: Shillings,
  // The week's swaps and trips are rounded to this.
  bundle: Bundle = 1,
  kinds: List<Kind>,
  week: Week,
} where kinds.size > 0 and week.first_cash <= capital and week.rows.all(row => has_day(kinds, row))

// The positions of a row's kind, and of its day in that kind.
fn place_of(kinds: [Kind], row: Row) -> (Size, Size)? {
  kind_at = try kinds.find_where(kind => kind.id == row.kind_id)
  (kind_at, try kinds[kind_at].days.find_where(day => day.id == row.day_id))
}

fn has_day(kinds: [Kind], row: Row) -> Bool { place_of(kinds, row) is not none }

fn Book.place_of(self, row: Row) -> (Size, Size) {
  claim @kinds[result.0].id == row.kind_id and @kinds[result.0].days[result.1].id == row.day_id

  place_of(@kinds, row) else panic("each row of the week has its day")
}

pub fn Book.kind_of(self, row: Row) -> read Kind { @kinds[@place_of(row).0] }

pub fn Book.day_of(self, row: Row) -> read Day {
  (kind_at, day_at) = @place_of(row)
  @kinds[kind_at].days[day_at]
}

pub fn Book.set_capital(edit self, capital: Amount) {
  // The first morning's cash falls only if it has to, and nothing else changes.
  claim @week == Week { ..old @week, first_cash: min(old @week.first_cash, capital) }
  claim identical(self, Book { ..old self, capital, week: @week })

  @week.first_cash = min(@week.first_cash, capital)
  @capital = capital
}

// Another tab may have just lowered the capital, and then this changes nothing.
pub fn Book.set_first_cash(edit self, cash: Shillings) {
  if cash <= @capital { @week.first_cash = cash }
}

// Nor does this, if another tab has just filled the week or removed the day.
pub fn Book.add_row(edit self, kind_id: Int, day_id: Int) {
  claim @week.rows[..old @week.rows.size] == old @week.rows
  claim every added in @week.rows[old @week.rows.size..] {
    (added.kind_id, added.day_id, added.is_bank_shut) == (kind_id, day_id, false)
      and every row in old @week.rows { row.id != added.id }
  }

  row = Row { id: next_id(@week.rows.map(it => it.id)), kind_id, day_id }
  if has_day(@kinds, row) and not @week.is_full() { @week.rows.push(row) }
}

fn next_id(used: [Int]) -> Int {
  claim every id in used { id < result }

  (used.max() else 0) + 1
}

pub fn Day.customers(self) -> List<Customer> { @entries.map(entry => entry.customer) }

pub fn Day.add(edit self, customers: [Customer]) {
  claim @customers() == old @customers() + customers
  claim @id == old @id and @name == old @name and @entries[..old @entries.size] == old @entries
  claim every entry in @entries[old @entries.size..] { not entry.is_made_up }

  // Customers are corrected and removed by id, so a newcomer never gets someone else's.
  claim every later in old @entries.size..@entries.size {
    every earlier in 0..later { @entries[earlier].id != @entries[later].id }
  }

  first_id = next_id(@entries.map(entry => entry.id))
  for at, customer in customers { @entries.push(Entry { id: first_id + at, customer }) }
}

pub data Correction { id: Int, customer: Customer }

// Each of these changes the customer of the entry that has its id.
pub fn Day.correct(edit self, corrections: [Correction]) {
  claim @entries.size == old @entries.size
  claim every at, was in old @entries {
    now = @entries[at]
    now.id == was.id
      and now.is_made_up == was.is_made_up
      and if corrections.any(it => it.id == was.id) {
        corrections.has(Correction { id: now.id, customer: now.customer })
      } else {
        now == was
      }
  }

  @entries = @entries.map(entry => {
    correction = corrections.first_where(it => it.id == entry.id) else return entry
    Entry { ..entry, customer: correction.customer }
  })
}

// The entries for another day of the same shape.
pub fn Day.varied(self, edit rng: Rng) -> List<Entry> {
  claim result.size == @entries.size
  claim every at, was in @entries {
    result[at].id == was.id and result[at].is_made_up == was.is_made_up
  }

  customers = crowd.vary(@customers(), edit rng)
  List.filled_by(@entries.size, at => Entry { ..@entries[at], customer: customers[at] })
}

// Every figure comes from the days' queues, so none depends on who is made up.
pub proof fn same_customers_queue_alike(one: Day, other: Day, tariff: Tariff) {
  claim if one.customers() == other.customers() { one.queue(tariff) == other.queue(tariff) }
}

pub fn Kind.made_up_count(self) -> Int {
  // This is how many of them the kind's target is worked out from, so 0 means that there are none.
  claim result == @entered_days().sum(day => day.entries.count(entry => entry.is_made_up))
  claim (result == 0) == every day in @days {
    every entry in day.entries { not entry.is_made_up }
  }

  @days.sum(day => day.entries.count(entry => entry.is_made_up))
}

pub fn Kind.add_day(edit self, entries: [Entry]) {
  claim @days.size == old @days.size + 1 and @days[..@days.size - 1] == old @days
  claim @days[@days.size - 1].entries == entries
  claim every day in old @days { day.id != @days[@days.size - 1].id }

  id = next_id(@days.map(day => day.id))
  @days.push(Day { id, name: "Day {id}", entries })
}

// A kind keeps its last day, and a book its last kind.
fn Kind.without_day(self, id: Int) -> Kind {
  others = @days.filter(day => day.id != id)
  if others.is_empty() { self } else { Kind { ..self, days: others } }
}

pub fn Book.remove_day(edit self, kind_id: Int, day_id: Int) {
  // The day's rows go with it, and the rest stay in order, each with the day that it had.
  claim @week.rows == (old @week).rows.filter(row => {
    (row.kind_id, row.day_id) != (kind_id, day_id) or has_day(@kinds, row)
  })

  claim every row in @week.rows { @day_of(row) == (old self).day_of(row) }

  kinds = @kinds.map(kind => if kind.id == kind_id { kind.without_day(day_id) } else { kind })
  prove every row in @week.rows {
    day_in(kinds, row) == day_in(@kinds, row)
      or ((row.kind_id, row.day_id) == (kind_id, day_id) and not has_day(kinds, row))
  } by {
    at = @place_of(row).0
    prove kinds.find_where(kind => kind.id == row.kind_id) == at
    other_days_stay(@kinds[at].days, day_id, row.day_id)
  }

  prove @week.rows.filter(row => has_day(kinds, row)) == @week.rows.filter(row => {
    (row.kind_id, row.day_id) != (kind_id, day_id) or has_day(kinds, row)
  })

  @keep_only(kinds)
}

pub fn Book.remove_kind(edit self, id: Int) {
  claim identical(self, old self) or @week.rows == old @week.rows.filter(row => row.kind_id != id)
  claim every row in @week.rows { @day_of(row) == (old self).day_of(row) }

  others = @kinds.filter(kind => kind.id != id)
  prove every row in @week.rows {
    day_in(others, row) == if row.kind_id == id { none } else { day_in(@kinds, row) }
  }

  if not others.is_empty() { @keep_only(others) }
}

spec fn day_in(kinds: [Kind], row: Row) -> Day? {
  claim (result is not none) == has_day(kinds, row)
  claim if place_of(kinds, row) is some(place) { result == kinds[place.0].days[place.1] }

  kind = try kinds.first_where(it => it.id == row.kind_id)
  kind.days.first_where(it => it.id == row.day_id)
}

proof fn other_days_stay(days: [Day], gone: Int, id: Int) {
  claim days.filter(day => day.id != gone).first_where(day => day.id == id)
    == if id == gone { none } else { days.first_where(day => day.id == id) }

  if days.size > 0 { other_days_stay(days[..days.size - 1], gone, id) }
}

// The rows go first, so that none is ever without its day.
fn Book.keep_only(edit self, take kinds: List<Kind>) {
  claim @kinds == kinds and @week.rows == old @week.rows.filter(row => has_day(kinds, row))

  @week.rows.retain(row => has_day(kinds, row))
  @kinds = kinds
}

fn blank_kind(id: Int, name: Str) -> Kind {
  Kind { id, name, days: [Day { id: 1, name: "Day 1" }] }
}

pub fn Book.add_kind(edit self) {
  claim @kinds.size == old @kinds.size + 1 and @kinds[..@kinds.size - 1] == old @kinds
  claim every kind in old @kinds { kind.id != @kinds[@kinds.size - 1].id }

  id = next_id(@kinds.map(kind => kind.id))
  @kinds.push(blank_kind(id, "New kind of day"))
}

fn Day.without_made_up(self) -> Day {
  Day { ..self, entries: @entries.filter(entry => not entry.is_made_up) }
}

pub fn Book.remove_made_up(edit self) {
  // Every kind and day stays, with just her own customers, as they were and in the same order.
  claim identical(self, Book { ..old self, kinds: @kinds }) and @kinds.size == old @kinds.size
  claim every at, was in old @kinds {
    now = @kinds[at]
    (now.id, now.name, now.days.size) == (was.id, was.name, was.days.size)
      and every day_at, day in was.days {
        now.days[day_at] == Day { ..day, entries: day.entries.filter(it => not it.is_made_up) }
      }
  }

  // No target is swayed by the example afterward, and none of her own customers is lost.
  claim every kind in @kinds { kind.made_up_count() == 0 }
  claim every kind_at, kind in old @kinds {
    every day_at, day in kind.days {
      every entry in day.entries {
        entry.is_made_up or @kinds[kind_at].days[day_at].entries.has(entry)
      }
    }
  }

  @kinds = @kinds.map(kind => Kind { ..kind, days: kind.days.map(day => day.without_made_up()) })
}

// A book for another agent, with the same settings and kinds of day, but no customers or week.
pub fn Book.blanked(self) -> Book {
  kinds = @kinds.map(kind => blank_kind(kind.id, kind.name))
  Book { ..self, shop: "New shop", kinds, week: Week.empty(@capital) }
}
