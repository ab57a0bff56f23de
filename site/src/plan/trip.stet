// Tests closing the shop for one trip to rebalance.
import ../rules/replay { Trip }
import ../rules/verdict { Verdict, weigh }
import ../state/trial
import ../words { clock, margin, shillings, signed }
import ./departures { Departures }
import ./heat_slider { HeatSlider }

pub view TripPanel() {
  live trip = trial.trip else trial.trips[trial.departure]
  live verdict = weigh(trial.outlook, trial.opening, @trip)

  <section class="panel" id="trip">
    <header>
      <h2>"Does a refill trip pay?"</h2>
      <label>
        <input
          type="checkbox"
          role="switch"
          checked={trial.trip is not none}
          on.change={trial.switch_trip(checked)}
        />
        "Make the trip"
      </label>
    </header>
    <p class="verdict">
      <b class={if @verdict.pays { "pays" } else { "costs" }}>
        if @verdict.pays { "Yes." } else { "No." }
      </b>
      " {explain(@trip, @verdict, trial.trip is not none)}"
    </p>
    <Departures/>
    if trial.trip is some(made) {
      <Sums trip={made} verdict={@verdict}/>
      <Refill trip={made}/>
    }
  </section>
}

fn explain(trip: Trip, verdict: Verdict, is_chosen: Bool) -> Text {
  leaves = clock(trip.absence.leaves)
  subject = if is_chosen {
    "closing from {leaves} to {clock(trip.absence.returns())}"
  } else {
    "the best time to leave is {leaves}, which"
  }

  effect = if verdict.pays {
    "adds {margin(verdict.gain)} a day"
  } else if verdict.loses {
    "loses {margin(-verdict.gain)} a day"
  } else {
    "only breaks even"
  }

  "With this opening split, {subject} {effect}."
}

view Sums(trip: Trip, verdict: Verdict) {
  <dl>
    <dt>"Change in commission once she's back"</dt>
    <dd>{signed(verdict.won_back)}</dd>
    <dt>"Given up in {trip.absence.minutes} minutes closed"</dt>
    <dd>{signed(-verdict.given_up)}</dd>
    <dt>"Fare"</dt>
    <dd>{signed(-trip.absence.fare)}</dd>
    <dt class="total">"On an average day"</dt>
    <dd class="total">{signed(verdict.gain)}</dd>
  </dl>
  <p class="hint odds">
    "It pays on {verdict.days_that_pay.with_commas()} of {trial.outlook.days.size.with_noun("day", "days")}. "
    match verdict.highest_fare {
      some(fare) => "On average it's worth a fare of up to {shillings(fare)}."
      none => "On average it wouldn't pay even if it were free."
    }
  </p>
}

view Refill(trip: Trip) {
  <div class="refill">
    <p>
      "Back with "
      <b class="cash">"{trip.refill.cash.with_commas()} cash"</b>
      " and "
      <b class="phone">"{trip.refill.phone.with_commas()} phone"</b>
    </p>
    <HeatSlider
      label="Cash after the trip"
      outlook={trial.outlook}
      totals={trial.refill_totals}
      stop={trial.refill_stop}
      on.slide={trial.refill_with(value)}
    />
  </div>
}
