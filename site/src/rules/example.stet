// The made-up shop that a first visit shows.
import random
import ./book { Book, Day, Kind }
import ./crowd { Crowd, Headcount }
import ./customer { Amount, Errand }
import ./tariff
import ./terms { Terms }
import ./week { Row, Week }

type Hour = Int where 0 <= it < 24

fn rush(errand: Errand, count: Headcount, hours: (Hour, Hour), sums: (Amount, Amount)) -> Crowd {
  Crowd { errand, count, from: hours.0 * 60, until: hours.1 * 60 - 1, least: sums.0, most: sums.1 }
}

// Traders draw cash for stock in the morning, and bank their takings at dusk.
const market_day = [
  rush(:withdrawal, 22, (7, 11), (1200, 8000)),
  rush(:withdrawal, 16, (10, 19), (200, 2500)),
  rush(:deposit, 14, (7, 15), (200, 2000)),
  rush(:deposit, 24, (14, 19), (1000, 9000)),
]

// Wages arrive on people's phones, and they want them in notes.
const payday = [
  rush(:withdrawal, 40, (7, 12), (500, 6000)),
  rush(:withdrawal, 6, (12, 14), (500, 3000)),
  rush(:withdrawal, 42, (14, 19), (700, 6000)),
  rush(:deposit, 20, (7, 19), (200, 3000)),
]

// Parents bring notes, so that they can pay the school from their phones.
const fee_day = [
  rush(:deposit, 10, (7, 12), (3000, 14_000)),
  rush(:deposit, 18, (9, 19), (300, 4000)),
  rush(:withdrawal, 12, (7, 12), (300, 4000)),
  rush(:withdrawal, 26, (12, 19), (400, 5500)),
]

fn kind(id: Int, name: Str, day_names: [Str], crowds: [Crowd]) -> Kind {
  var rng = random.new(id), days = List<Day>()
  for at, day_name in day_names {
    var day = Day { id: at + 1, name: day_name }
    day.add(crowds.flat_map(it => it.customers(edit rng)).sorted_by(customer => customer.minute))
    for edit entry in day.entries { entry.is_made_up = true }
    days.push(day)
  }

  Kind { id, name, days }
}

// School fee week's five days, then Payday's March, then Market day's Week 1.
fn rows() -> List<Row> {
  days = [(3, 1), (3, 2), (3, 3), (3, 4), (3, 5), (2, 1), (1, 1)]
  List.filled_by(days.size, at => Row { id: at + 1, kind_id: days[at].0, day_id: days[at].1 })
}

pub fn shop() -> Book {
  Book {
    shop: "Wanjiku's kiosk",
    capital: 100_000,
    tariff: tariff.example(),
    terms: Terms { minutes: 45, fare: 100, earliest: 8 * 60, latest: 17 * 60 },
    swap_fare: 100,
    kinds: [
      kind(1, "Market day", ["Week 1", "Week 2", "Week 3", "Week 4"], market_day),
      kind(2, "Payday", ["March", "April", "May", "June"], payday),
      kind(3, "School fee week", ["Monday", "Tuesday", "Wednesday", "Thursday", "Friday"], fee_day),
    ],
    week: Week { first_cash: 50_000, rows: rows() },
  }
}

test "the example shows both a trip that pays and trips that don't" {
  example = shop()
  targets = example.kinds.map(it => example.outlook(it).best(example.terms.absences()))
  expect targets.map(plan => plan.trip is not none) == [false, true, false]
}
