// Counts and removes the customers who came with the example.
part of book

pub fn Kind.made_up_count(self) -> Int {
  // This is how many of them the kind's target is worked out from, so 0 means that there are none.
  claim result == @entered_days().sum(day => day.entries.count(entry => entry.is_made_up))
  claim (result == 0) == every day in @days {
    every entry in day.entries { not entry.is_made_up }
  }

  @days.sum(day => day.entries.count(entry => entry.is_made_up))
}

fn Day.without_made_up(self) -> Day {
  Day { ..self, entries: @entries.filter(entry => not entry.is_made_up) }
}

pub fn Book.remove_made_up(edit self) {
  // Every kind and day stays, with just her own customers, as they were and in the same order.
  claim identical(self, Book { ..old self, kinds: @kinds }) and @kinds.size == old @kinds.size
  claim every at, was in old @kinds {
    now = @kinds[at]
    (now.id, now.name, now.days.size) == (was.id, was.name, was.days.size)
      and every day_at, day in was.days {
        now.days[day_at] == Day { ..day, entries: day.entries.filter(it => not it.is_made_up) }
      }
  }

  // No target is swayed by the example afterward, and none of her own customers is lost.
  claim every kind in @kinds { kind.made_up_count() == 0 }
  claim every kind_at, kind in old @kinds {
    every day_at, day in kind.days {
      every entry in day.entries {
        entry.is_made_up or @kinds[kind_at].days[day_at].entries.has(entry)
      }
    }
  }

  @kinds = @kinds.map(kind => Kind { ..kind, days: kind.days.map(day => day.without_made_up()) })
}

// Every figure comes from the days' queues, so none depends on who is made up.
pub proof fn same_customers_queue_alike(one: Day, other: Day, tariff: Tariff) {
  claim if one.customers() == other.customers() { one.queue(tariff) == other.queue(tariff) }
}
