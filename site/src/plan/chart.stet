// One day at full size, with a mark for each customer.
import ../rules/counter { Step }
import ../rules/replay { Plan }
import ../words { clock, story }
import ./bands { BandNames, Bands }
import ./geometry { Hours, y }

// Whatever comes after `now` is veiled.
pub view Chart(steps: [Step], plan: Plan, hours: Hours, now: Int) {
  <figure class="chart">
    <figcaption><BandNames/></figcaption>
    <div class="plot" role="img" aria-label="Cash and phone balance through the day">
      <Bands steps={steps} plan={plan} hours={hours}/>
      if plan.trip is some(trip) {
        (left, back) = (hours.x(trip.absence.leaves), hours.x(trip.absence.returns()))
        <div class="closed" style.left="{left}%" style.right="{100.0 - back}%">
          <span>"Closed"</span>
        </div>
      }
      if now < hours.end { <div class="veil" style.left="{hours.x(now)}%"></div> }
      for at, step in steps key at {
        if step.visit.customer.minute <= now { <Mark step={step} hours={hours}/> }
      }
    </div>
    <div class="ticks" aria-hidden="true">
      for minute in hours.ticks() {
        <span style.left="{hours.x(minute)}%">{clock(minute)}</span>
      }
    </div>
  </figure>
}

// A customer who is turned away is drawn beyond the edge of the band that ran out, and a larger
// sum gets a larger mark.
view Mark(step: Step, hours: Hours) {
  live customer = step.visit.customer

  <span
    class="mark {step.outcome.name} {@customer.errand.name}"
    style.left="{hours.x(@customer.minute)}%"
    style.--y="{y(step.after)}%"
    style.--share={(F64(@customer.amount) / F64(step.after.capital)).sqrt()}
    data-tip={story(step)}
  ></span>
}
