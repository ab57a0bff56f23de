// Compares the page with a slow model, on made-up shops. The model works from the book alone, and
// shares no code with the rules, so it also covers the state and the views that no claim reaches.
import random
import test_tabs { BrowserTab, css }
import ./helpers { day, habits, open_book, row_figures }
import ./rules/book { Book, Day, Kind }
import ./rules/customer { Amount, Customer, Errand, Minute }
import ./rules/tariff { Band, Tariff }
import ./rules/terms { Terms }
import ./rules/till { Rounding }
import ./rules/week { Row, Week }

with test_tabs

// The slider moves in fives, and then has a short last step.
const capital = 103
const stops: List<Int> = List.filled_by(22, at => min(5 * at, capital))
const departures = [600, 615, 630]
const shop_count = 24

// Customers come at only a few times, in no order, so they often tie with each other and with the
// ends of a trip. Some days are blank, and some sums are below the first band or above the capital.
fn made_up_shop(seed: Int) -> Book {
  var rng = random.new(seed), days = List<Day>()
  for id in 1..=3 {
    var rows = List<(Minute, Errand, Amount)>()
    for _ in 0..if id == 2 { 7 } else { rng.below(3) * 4 } {
      errand: Errand = if rng.below(4) == 0 { :deposit } else { :withdrawal }
      rows.push((570 + 5 * rng.below(24), errand, rng.between(1, 105)))
    }

    days.push(day(id, "Day {id}", rows))
  }

  // The model's figures take no notice of who is marked as the example's.
  for edit it in days {
    for edit entry in it.entries { entry.is_made_up = entry.id % 3 < seed % 4 }
  }

  bands =
    [8, 30, 60].map(from => Band { from, withdrawal: rng.below(from), deposit: rng.below(from) })
  Book {
    shop: "Made up",
    capital,
    tariff: Tariff.of(bands) else panic("the bands differ"),
    terms: Terms {
      minutes: 5 * rng.between(1, 4),
      fare: rng.below(12),
      earliest: 600,
      latest: 640,
    },
    swap_fare: rng.below(12),
    kinds: [Kind { id: 1, name: "Market", days }],
    week: Week { first_cash: 0 },
  }
}

data Choice { cash: Int, leaves: Int? = none, refill: Int = 0 }
data Ledger { cash: Int, earned: Int = 0, served: Int = 0 }

fn rate(book: Book, customer: Customer) -> Int {
  var found = 0
  for band in book.tariff.bands {
    if customer.amount >= band.from {
      found = if customer.errand is :deposit { band.deposit } else { band.withdrawal }
    }
  }

  found
}

// Walks the clock to the end of the minute `until`. The fare is left to the caller.
fn walk(book: Book, entered: Day, choice: Choice, until: Int = 700) -> Ledger {
  var ledger = Ledger { cash: choice.cash }
  for minute in 570..=until by 5 {
    if choice.leaves is some(leaves) {
      if minute == leaves + book.terms.minutes { ledger.cash = choice.refill }
      if leaves <= minute < leaves + book.terms.minutes { continue }
    }

    for entry in entered.entries {
      it = entry.customer
      cash = ledger.cash + it.amount * if it.errand is :deposit { 1 } else { -1 }
      if it.minute == minute and 0 <= cash <= capital {
        ledger = Ledger { cash, earned: ledger.earned + rate(book, it), served: ledger.served + 1 }
      }
    }
  }

  ledger
}

fn days_of(book: Book) -> List<Day> { book.kinds[0].days.filter(it => it.entries.size > 0) }

fn take_home(book: Book, entered: Day, choice: Choice) -> Int {
  walk(book, entered, choice).earned - if choice.leaves is none { 0 } else { book.terms.fare }
}

fn total(book: Book, choice: Choice) -> Int { days_of(book).sum(it => take_home(book, it, choice)) }

fn average(book: Book, sum: Int) -> Int {
  (F64(sum) / F64(days_of(book).size) + 0.5).floor().to_int() else panic("there's a day")
}

// The middle of the first of the longest runs of stops that earn the most.
fn best_stop(totals: [Int]) -> Int {
  for length in reverse 1..=totals.size {
    for first in 0..=totals.size - length {
      if totals[first..first + length].all(it => it == totals.max()) {
        return stops[first + (length - 1) / 2]
      }
    }
  }

  panic("some stop earns the most")
}

// Staying open wins a tie, and after that the earliest trip does.
fn best_choice(book: Book, times: [Int]) -> Choice {
  var best = Choice { cash: best_stop(stops.map(cash => total(book, Choice { cash }))) }
  for leaves in times {
    rows = stops.map(cash => stops.map(refill => total(book, Choice { cash, leaves, refill })))
    cash = best_stop(rows.map(row => row.max() else 0))
    refill = best_stop(stops.map(refill => total(book, Choice { cash, leaves, refill })))
    choice = Choice { cash, leaves, refill }
    if total(book, choice) > total(book, best) { best = choice }
  }

  best
}

fn time(minute: Int) -> Text { "{(minute / 60).zero_pad(2)}:{(minute % 60).zero_pad(2)}" }

fn split(cash: Int) -> Text { "{cash} cash and {capital - cash} phone" }

// The first and last stops that are reached from the choice's own without falling 2% short.
fn range_around(book: Book, choice: Choice) -> (Int, Int) {
  short =
    stops.filter(cash => 50 * total(book, Choice { ..choice, cash }) < 49 * total(book, choice))
  near = stops.filter(
    cash => short.all(it => it < min(cash, choice.cash) or it > max(cash, choice.cash))
  )
  (near[0], near[near.size - 1])
}

// The same for the stops at which a swap would gain no more than its fare, on the average day.
fn no_swap_range(book: Book, choice: Choice) -> (Int, Int) {
  paying = stops.filter(cash => {
    gain = total(book, choice) - total(book, Choice { ..choice, cash })
    F64(gain) / F64(days_of(book).size) > F64(book.swap_fare)
  })

  kept = stops.filter(
    cash => paying.all(it => it < min(cash, choice.cash) or it > max(cash, choice.cash))
  )
  (kept[0], kept[kept.size - 1])
}

fn swap_line(least: Int, most: Int) -> Text {
  if (least, most) == (0, capital) { return "Open with what you have. A swap doesn't pay." }
  range = if least == most { "exactly {most}" } else { "{least} to {most}" }
  "If you closed with {range} in cash, open with that. Otherwise swap to the target first."
}

test "the made-up shops have every sort of target, and every number of days" {
  set_time_limit(120s)
  shops = List.filled_by(shop_count, seed => made_up_shop(seed))
  expect Set.of(shops.map(shop => best_choice(shop, departures).leaves else 0)).size == 4
  expect Set.of(shops.map(shop => days_of(shop).size)).size == 3
}

test "the card says what trying every plan finds" {
  set_time_limit(120s)
  shop = made_up_shop(each(0..shop_count))
  (best, fallback, days) = (best_choice(shop, departures), best_choice(shop, []), days_of(shop))
  earned = average(shop, total(shop, best))
  var orders: List<Text> = ["Stay open all day. A refill trip doesn't pay."]
  if best.leaves is some(leaves) {
    less = earned - average(shop, total(shop, fallback))
    orders = [
      "Leave at {time(leaves)} and be back by {time(leaves + shop.terms.minutes)} with {split(best.refill)}.",
      "If you can't leave, open with {split(fallback.cash)}. That gives up {if less == 0 { "less than KSh 1" } else { "KSh {less}" }}.",
    ]
  }

  // The range holds only if she follows the rest of the plan, so it has to name any trip.
  (least, most) = range_around(shop, best)
  if least < most {
    subject = if best.leaves is none { "Opening cash" } else { "With the trip, opening cash" }
    orders.push("{subject} from {least} to {most}, in steps of 5, earns within 2% of the target.")
  }

  kept = no_swap_range(shop, best)
  orders.insert(0, swap_line(kept.0, kept.1))

  tab = open_book(shop)
  expect tab.texts(css("#advice .swap")) == orders[..1]
  tab.click("Morning card")
  expect tab.texts(css(".paper dd")) == ["{best.cash}", "{capital - best.cash}"]
  expect tab.texts(css(".paper li")) == orders
  expect tab.texts(css(".paper section p:not(.made-up)")) == [
    "About KSh {earned} a day",
    "Serves {days.sum(it => walk(shop, it, best).served)} of {days.sum(it => it.entries.size)} customers over {days.size.with_noun("day", "days")}",
  ]

  marked = days.sum(it => it.entries.count(entry => entry.is_made_up))
  notice = "Includes {marked} made-up customer{if marked == 1 { "" } else { "s" }} from the example"
  expect tab.texts(css(".paper .made-up")) == List.filled(min(marked, 1), notice)
}

fn money(sum: Int) -> Text {
  if sum < 0 { "−KSh {-sum}" } else { "KSh {sum}" }
}

fn change(sum: Int) -> Text {
  if sum > 0 { "+{money(sum)}" } else { money(sum) }
}

fn expect_replays(tab: BrowserTab, shop: Book, choice: Choice, shown: Day, now: Int) {
  expect tab.texts(css("#opening dd"))
    == [choice.cash, capital - choice.cash, average(shop, total(shop, choice))].map(money)
  expect tab.texts(css(".summary small")) == days_of(shop).flat_map(it => {
    unserved = it.entries.size - walk(shop, it, choice).served
    [
      money(take_home(shop, it, choice)),
      if unserved == 0 { "All served" } else { "{unserved} not served" },
    ].list()
  })

  whole = walk(shop, shown, choice)
  missed = shown.entries.sum(entry => rate(shop, entry.customer)) - whole.earned
  expect tab.texts(css("#unserved .hint")) == [
    "{shown.entries.size - whole.served} of {shown.entries.size} customers, worth {money(missed)} in commission",
  ]
  expect tab.count(css("#unserved tbody tr")) == shown.entries.size - whole.served

  tab.type("Time of day", "{now}")
  so_far = walk(shop, shown, choice, until: now)
  expect tab.texts(css(".reading > *")) == [
    time(now),
    "{so_far.cash} cash + {capital - so_far.cash} phone = {capital}",
    "{so_far.earned} earned",
  ]
  expect tab.count(css(".mark.served")) == so_far.served
}

fn expect_breakdown(tab: BrowserTab, shop: Book, going: Choice, leaves: Int) {
  (staying, days, fare) = (Choice { cash: going.cash }, days_of(shop), shop.terms.fare)
  given_up = average(shop, days.sum(it => {
    walk(shop, it, staying, until: leaves + shop.terms.minutes - 1).earned
      - walk(shop, it, staying, until: leaves - 1).earned
  }))

  gain = average(shop, total(shop, going)) - average(shop, total(shop, staying))
  expect tab.texts(css("#trip dd")) == [gain + given_up + fare, -given_up, -fare, gain].map(change)
  expect tab.texts(css(".verdict b"))
    == [if total(shop, going) > total(shop, staying) { "Yes." } else { "No." }]

  var worth = "it wouldn't pay even if it were free"
  for other in 0..500 {
    dearer = Book { ..shop, terms: Terms { ..shop.terms, fare: other } }
    if total(dearer, going) <= total(dearer, staying) { break }
    worth = "it's worth a fare of up to {money(other)}"
  }

  paying = days.count(it => take_home(shop, it, going) > take_home(shop, it, staying))
  expect tab.texts(css(".odds"))
    == ["It pays on {paying} of {days.size.with_noun("day", "days")}. On average {worth}."]
}

test "wherever the sliders are put, the plan's figures are the model's" {
  set_time_limit(120s)
  seed = each(0..shop_count)
  shop = made_up_shop(seed)
  var rng = random.new(shop_count + seed)
  (opening, departure, refill) = (rng.below(stops.size), rng.below(3), rng.below(stops.size))
  shown = days_of(shop)[rng.below(days_of(shop).size)]
  arrival = shown.entries[0].customer.minute

  tab = open_book(shop)
  tab.click(css("[role=tab] b", text: shown.name))
  tab.type("Opening cash", "{opening}")
  expect_replays(tab, shop, Choice { cash: stops[opening] }, shown, arrival)

  leaves = departures[departure]
  going = Choice { cash: stops[opening], leaves, refill: stops[refill] }
  tab.click("Make the trip")
  tab.type("Time to leave", "{departure}")
  tab.type("Cash after the trip", "{refill}")
  back = leaves + shop.terms.minutes
  for now in [back - 1, back, arrival] { expect_replays(tab, shop, going, shown, now) }
  expect_breakdown(tab, shop, going, leaves)

  // Each slider's legend runs from its poorest stop to its richest.
  scales = [
    stops.map(cash => average(shop, total(shop, Choice { ..going, cash }))),
    stops.map(cash => average(shop, total(shop, Choice { ..going, refill: cash }))),
  ]
  expect tab.texts(css(".legend"))
    == scales.map(scale => "{money(scale.min() else 0)} {scale.max() else 0} a day")
}

// A second kind comes from another made-up shop. Rows repeat, and some are blank days.
fn shop_with_week(seed: Int) -> Book {
  var book = made_up_shop(seed), rng = random.new(2 * shop_count + seed)
  book.kinds.insert(0, Kind { ..made_up_shop(shop_count + seed).kinds[0], id: 2, name: "Other" })
  book.week.first_cash = rng.between(0, capital)
  for id in 1..=rng.between(4, 14) {
    (kind_id, day_id) = (rng.between(1, 2), rng.between(1, 3))
    book.week.rows.push(Row { id, kind_id, day_id, is_bank_shut: rng.below(5) == 0 })
  }

  book
}

data Card { kind: Kind, best: Choice, least: Int, most: Int }
data Diary { rows: List<Text> = [], earned: Int = 0, unserved: Int = 0 }
type Way = by_card | at_every_chance | not_at_all

fn card_for(book: Book, kind: Kind) -> Card {
  alone = Book { ..book, kinds: [kind], week: Week { first_cash: 0 } }
  best = best_choice(alone, departures)
  (least, most) = no_swap_range(alone, best)
  Card { kind, best, least, most }
}

fn errand(from: Int, to: Int) -> Text {
  if to > from { return "Turn {to - from} phone balance into cash" }
  if to < from { return "Turn {from - to} cash into phone balance" }
  "Nothing to turn, as she already has that split"
}

// Counts out multiples of the rounding from what she has, for as long as one more leaves her no
// further off.
fn after_turning(book: Book, from: Int, to: Int) -> Int {
  step = if to > from { book.rounding } else { -book.rounding }
  var cash = from
  while 0 <= cash + step <= capital and (cash + step - to).abs() <= (cash - to).abs() {
    cash += step
  }

  if cash == from { to } else { cash }
}

fn live_through(book: Book, cards: [Card], way: Way) -> Diary {
  var diary = Diary {}, cash: Int = book.week.first_cash
  for at, row in book.week.rows {
    card = cards.first_where(it => it.kind.id == row.kind_id) else panic("each kind has a card")
    entered = card.kind.days[row.day_id - 1]
    var choice = Choice { cash }, fares = 0, notes = ""
    if entered.entries.is_empty() { notes.add(" | This day has no customers.") }
    if row.is_bank_shut { notes.add(" | The bank is shut.") }
    if notes == "" {
      choice = Choice { ..card.best, cash }
      is_outside = cash < card.least or cash > card.most
      if (way is :by_card and is_outside) or (way is :at_every_chance and cash != card.best.cash) {
        (choice.cash, fares) = (after_turning(book, cash, card.best.cash), book.swap_fare)
        notes.add(" | Swap: {errand(cash, choice.cash)}")
      }
    }

    if choice.leaves is some(leaves) {
      fares += book.terms.fare
      carried = walk(book, entered, choice, until: leaves - 1).cash
      choice.refill = after_turning(book, carried, choice.refill)
      notes.add(" | Trip at {time(leaves)}: {errand(carried, choice.refill)}")
    }

    ledger = walk(book, entered, choice)
    cash = ledger.cash
    unserved = entered.entries.size - ledger.served
    tills = [choice.cash, cash].map(it => "{it} cash | {capital - it} phone").join(" | ")
    diary.rows.push(
      "{at + 1}. {entered.name} | {tills} | {ledger.earned} | {fares} | {unserved}{notes}"
    )
    diary.earned += ledger.earned - fares
    diary.unserved += unserved
  }

  diary
}

fn expect_week(shop: Book) {
  cards = shop.kinds.map(kind => card_for(shop, kind))
  diaries = Way.all.map(way => live_through(shop, cards, way))

  tab = open_book(shop, at: "Week")
  expect row_figures(tab) == diaries[0].rows
  expect habits(tab).map(it => it.replace(",", "")) == diaries.map(it => money(it.earned))
  expect tab.texts(css("#habits dd:not(.earned)")) == diaries.map(it => "{it.unserved} not served")
  expect tab.count(css(".strip .swap")) == diaries[0].rows.count(it => it.contains("Swap"))
  expect tab.count(css(".strip .trip")) == diaries[0].rows.count(it => it.contains("Trip"))
}

test "the week's rows and habits are those of a day-by-day walk" {
  set_time_limit(120s)
  expect_week(shop_with_week(each(0..shop_count)))
}

// With 2, every odd sum is a tie. The larger roundings are often more than she has.
test "a rounded week's rows and habits are those of counting out multiples" {
  set_time_limit(120s)
  roundings: List<Rounding> = [2, 7, 10, 25, 60, 110]
  seed = each(0..shop_count)
  expect_week(Book { ..shop_with_week(seed), rounding: roundings[seed % roundings.size] })
}
