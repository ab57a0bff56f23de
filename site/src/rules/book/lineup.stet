// From the week's rows to the days that the till is carried through.
part of book

import ../carry { Lineup, Workday }
import ../till { Till }

// The week, ready to be run.
pub fn Book.lineup(self) -> Lineup {
  claim result.first.capital == @capital and result.first.cash == @week.first_cash
  claim result.swap_fare == @swap_fare and result.days.size == @week.rows.size
  claim result.rounding == @rounding

  // Each row has its own day's customers, and the target that's on its own kind's card.
  claim every at, row in @week.rows {
    @day_of(row).is_queued_as(result.days[at].queue, @tariff)
      and result.days[at].target == @target(@kind_of(row))
      and result.days[at].is_bank_shut == row.is_bank_shut
  }

  // A target is slow to find, so it's found once for each kind that the week uses.
  targets = @kinds.map(kind => if @week.has_kind(kind.id) { @target(kind) } else { none })
  days = @week.rows.map(row => Workday {
    queue: @day_of(row).queue(@tariff),
    target: targets[@place_of(row).0],
    is_bank_shut: row.is_bank_shut,
  })

  Lineup(Till(@capital, @week.first_cash), @swap_fare, @rounding, days)
}
