// The sheet that's printed and kept by the till.
import icons { Icon }
import ../made_up { MadeUpNotice }
import ../rules/book { Kind }
import ../rules/target { CashRange, Target, leeway_percent }
import ../rules/till { Till, step_for }
import ../state/saved
import ../words { clock, margin, shillings, swap_advice }

pub view CardScreen() {
  <div class="screen card-screen">
    <div class="bar controls">
      <p class="hint">"Print this, and keep it by the till."</p>
      <button class="primary" on.click={Window.print()}><Icon name={icons.printer}/>"Print"</button>
    </div>
    <article class="paper light">
      <header>
        <h2>"Morning targets"</h2>
        <p>"{saved.book.shop} · Working capital {shillings(saved.book.capital)}"</p>
      </header>
      for kind in saved.book.kinds { <KindTarget kind={kind}/> }
      <footer>
        "Cash and phone should always add up to {shillings(saved.book.capital)}. Count commission separately, and pay any fare out of it. The figures on this card are before any swap's fare."
      </footer>
    </article>
  </div>
}

view KindTarget(kind: Kind) {
  live found = saved.book.target(kind)

  <section>
    <div>
      <h3>{kind.name}</h3>
      if @found is some(it) {
        <p class="expected">"About {shillings(it.commission)} a day"</p>
        <p class="hint">
          "Serves {it.served.with_commas()} of {it.customers.with_noun("customer", "customers")} over {kind.entered_days().size.with_noun("day", "days")}"
        </p>
      }
    </div>
    match @found {
      some(it) => <Orders target={it}/>
      none => <p class="hint">"There's no target until some customers are entered."</p>
    }
    <MadeUpNotice kind={kind}/>
  </section>
}

view Orders(target: Target) {
  <div class="orders">
    <Split till={target.plan.opening}/>
    <ul>
      <li class="swap">{swap_advice(target)}</li>
      match target.plan.trip {
        some(trip) => {
          <li>
            <b>"Leave at {clock(trip.absence.leaves)}"</b>
            " and be back by {clock(trip.absence.returns())} with {both(trip.refill)}."
          </li>
          <li>
            "If you can't leave, open with {both(target.fallback)}. That gives up {margin(target.commission - target.fallback_commission)}."
          </li>
        }
        none => <li><b>"Stay open all day."</b> " A refill trip doesn't pay."</li>
      }
      CashRange { least, most } = target.leeway
      if least != most {
        subject = if target.plan.trip is none {
          "Opening cash"
        } else {
          "With the trip, opening cash"
        }
        <li>
          "{subject} from {least.cash.with_commas()} to {most.cash.with_commas()}, in steps of {step_for(most.capital).with_commas()}, earns within {leeway_percent}% of the target."
        </li>
      }
    </ul>
  </div>
}

fn both(till: Till) -> Text {
  "{till.cash.with_commas()} cash and {till.phone.with_commas()} phone"
}

view Split(till: Till) {
  <dl>
    <div class="cash">
      <dt><Icon name={icons.banknote}/>"Cash"</dt><dd>{till.cash.with_commas()}</dd>
    </div>
    <div class="phone">
      <dt><Icon name={icons.smartphone}/>"Phone"</dt><dd>{till.phone.with_commas()}</dd>
    </div>
  </dl>
  <div class="share" aria-hidden="true">
    <i style.width="{100 * till.cash / till.capital}%"></i>
  </div>
}
