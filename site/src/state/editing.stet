// Changes to the chosen kind of day, and to its chosen day.
import ../rules/book { Day, Entry, Kind }
import ../rules/customer { Customer }
import ./chosen
import ./saved
import ./trial

fn change_kind(make_change: pure fn(edit Kind)) {
  id = chosen.kind.id
  saved.change(
    book => for edit kind in book.kinds {
      if kind.id == id { make_change(edit kind) }
    }
  )
}

pub fn change_day(make_change: pure fn(edit Day)) {
  id = chosen.day.id
  change_kind(
    kind => for edit day in kind.days {
      if day.id == id { make_change(edit day) }
    }
  )
}

pub fn add_kind() {
  saved.change(book => book.add_kind())
  trial.choose_kind(saved.book.kinds[saved.book.kinds.size - 1].id)
}

pub fn rename_kind(name: Str) { change_kind(kind => kind.name = name) }

pub fn remove_kind() {
  id = chosen.kind.id
  saved.change(book => book.remove_kind(id))
  trial.leave_at(none)
}

pub fn add_day(entries: [Entry]) {
  change_kind(kind => kind.add_day(entries))
  chosen.choose_day(chosen.kind.days[chosen.kind.days.size - 1].id)
}

pub fn rename_day(name: Str) { change_day(day => day.name = name) }

pub fn remove_day() {
  (kind_id, day_id) = (chosen.kind.id, chosen.day.id)
  saved.change(book => book.remove_day(kind_id, day_id))
}

pub fn add_customers(customers: [Customer]) { change_day(day => day.add(customers)) }
