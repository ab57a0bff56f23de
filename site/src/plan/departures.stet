// A slider for the time that she leaves, drawn as what each time would gain or lose.
import ../state/trial
import ../words { clock }
import ./slider { Slider }

pub view Departures() {
  live above = max(trial.gains.max() else 0, 0)
  live below = max(-(trial.gains.min() else 0), 0)
  live times = trial.trips.map(trip => clock(trip.absence.leaves))

  fn percent(gain: Int) -> F64 { 100.0 * F64(gain) / F64(max(@above + @below, 1)) }

  <div class="departures">
    <div class="bars" class.is-on={trial.trip is not none} style.--count={trial.trips.size}>
      <hr style.top="{percent(@above)}%"/>
      for at, gain in trial.gains key at {
        <span class.chosen={at == trial.departure} aria-hidden="true">
          <i
            class={if gain > 0 { "gains" } else { "loses" }}
            style.top="{percent(@above - max(gain, 0))}%"
            style.height="{percent(gain.abs())}%"
          ></i>
        </span>
      }
      <Slider
        label="Time to leave"
        text={@times[trial.departure]}
        most={trial.trips.size - 1}
        at={trial.departure}
        on.slide={trial.leave_at(trial.trips[value].absence.leaves)}
        on.press={if trial.trip is none { trial.switch_trip(true) }}
      />
    </div>
    <div class="ends">
      <span>{@times[0]}</span>
      <span>"Gain or loss, by when she leaves"</span>
      <span>{@times[@times.size - 1]}</span>
    </div>
  </div>
}
