// What a day's customers ask for, hour by hour.
import ../rules/customer { Customer, Errand }
import ../words { clock, shillings }

data Hour { key hour: Int, withdrawals: Int, deposits: Int }

fn asked(customers: [Customer], errand: Errand) -> Int {
  customers.filter(it => it.errand == errand).sum(it => Int(it.amount))
}

fn by_hour(customers: [Customer]) -> List<Hour> {
  hours = customers.map(it => it.minute / 60)
  (some(first), some(last)) = (hours.min(), hours.max()) else return []
  List.filled_by(last - first + 1, at => {
    came = customers.filter(it => it.minute / 60 == first + at)
    Hour {
      hour: first + at,
      withdrawals: asked(came, :withdrawal),
      deposits: asked(came, :deposit),
    }
  })
}

pub view Demand(customers: [Customer]) {
  live hours = by_hour(customers)
  live tallest = @hours.map(it => max(it.withdrawals, it.deposits)).max() else 1

  <figure class="demand">
    <figcaption>
      <span class="cash">
        "Withdrawals need " <b>{shillings(asked(customers, :withdrawal))}</b> " in cash"
      </span>
      <span class="phone">
        "Deposits need " <b>{shillings(asked(customers, :deposit))}</b> " on the phone"
      </span>
    </figcaption>
    <div class="hours" role="group" aria-label="Withdrawals and deposits in each hour">
      for it in @hours {
        sums = "From {clock(it.hour * 60)}: {shillings(it.withdrawals)} to withdraw, {shillings(it.deposits)} to deposit"
        <div role="img" tabindex="0" aria-label={sums} data-tip={sums}>
          <i class="withdrawals" style.height="{100 * it.withdrawals / @tallest}%"></i>
          <i class="deposits" style.height="{100 * it.deposits / @tallest}%"></i>
          <small>{it.hour.zero_pad(2)}</small>
        </div>
      }
    </div>
  </figure>
}
