// The two lists of times that set the hours in which she may leave for a trip.
import ../rules/customer { Minute, minutes_a_day }
import ../rules/terms { Terms, minutes_between_departures }
import ../state/saved
import ../words { clock }

table Bound | label: Str {
  earliest  | "Earliest time to leave"
  latest    | "Latest time to leave"
}

fn Bound.set(self, edit terms: Terms, minute: Minute) {
  match self {
    :earliest => terms.set_earliest(minute)
    :latest => terms.set_latest(minute)
  }
}

pub view TripHours() {
  <TimeList bound={:earliest} minute={saved.book.terms.earliest}/>
  <TimeList bound={:latest} minute={saved.book.terms.latest}/>
}

view TimeList(bound: Bound, minute: Minute) {
  live run = saved.key_run()

  <label>
    {bound.label}
    <select
      value={minute}
      on.keydown={@run.press(event)}
      on.keyup={@run.release()}
      on.change={@run.choose(book => bound.set(edit book.terms, value))}
      on.blur={@run.end()}
    >
      for choice in 0..minutes_a_day by minutes_between_departures {
        <option value="{choice}">{clock(choice)}</option>
      }
    </select>
  </label>
}
