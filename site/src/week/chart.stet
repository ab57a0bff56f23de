// The till across the week, with the days side by side.
import icons { Icon }
import ../plan/bands { BandNames, Bands }
import ../plan/geometry { Hours, hours_around, trip_minutes, y }
import ../rules/carry { Shift }
import ./rows { Line }

pub view WeekChart(lines: [Line]) {
  // Every day is drawn on the same hours.
  live hours = hours_around(lines.flat_map(line => {
    line.shift.steps.map(step => Int(step.visit.customer.minute)) + trip_minutes(line.shift.plan)
  }))

  <section class="panel" id="week-chart">
    <header>
      <h2>"The till, following the card"</h2>
      <p class="key">
        <BandNames/>
        <span><Icon name={icons.arrow_up_down}/>"Swap"</span>
        <span><Icon name={icons.bike}/>"Trip"</span>
      </p>
    </header>
    <div
      class="strip"
      class.crowded={lines.size > 7}
      role="img"
      aria-label="Cash and phone balance through the week"
    >
      for line in lines key line.row.id {
        <div class="span">
          <DayPlot shift={line.shift} hours={@hours}/>
          <span class="label">
            "{line.number}" <span class="day-name">". {line.day_name}"</span>
          </span>
        </div>
      }
    </div>
  </section>
}

// Swaps are marked above the drawing and trips below it, so that neither hides the other.
view DayPlot(shift: Shift, hours: Hours) {
  <div class="plot">
    <Bands steps={shift.steps} plan={shift.plan} hours={hours}/>
    if shift.is_swapped {
      (closed, opened) = (y(shift.found), y(shift.plan.opening))
      <i
        class="swap"
        style.top="{min(closed, opened)}%"
        style.bottom="{100.0 - max(closed, opened)}%"
      ></i>
      <span class="swap-sign"><Icon name={icons.arrow_up_down}/></span>
    }
    if shift.plan.trip is some(trip) {
      (left, back) = (hours.x(trip.absence.leaves), hours.x(trip.absence.returns()))
      <div class="trip" style.left="{left}%" style.right="{100.0 - back}%">
        <span><Icon name={icons.bike}/></span>
      </div>
    }
  </div>
}
