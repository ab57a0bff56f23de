// The week's days, one under another.
import icons { Icon }
import extra/sortable { Sortable }
import widgets/toasts
import ../plan/unserved { Unserved }
import ../rules/book { Book }
import ../rules/carry { Shift }
import ../rules/tally { tally, till_at }
import ../rules/till { Till }
import ../rules/week { Row }
import ../state/saved
import ../words { clock, turning }

pub data Line { row: Row, number: Int, day_name: Text, kind_name: Text, shift: Shift }

// The same day can be in the week twice, so its number is part of its name.
pub fn Line.name(self) -> Text { "{@number}. {@day_name}" }

pub fn lines_of(book: Book, shifts: [Shift]) -> List<Line> {
  List.filled_by(shifts.size, at => {
    row = book.week.rows[at]
    (day_name, kind_name) = (book.day_of(row).name, book.kind_of(row).name)
    Line { row, number: at + 1, day_name, kind_name, shift: shifts[at] }
  })
}

pub view Rows(lines: [Line]) {
  var chosen_id: Int? = none

  fn remove(line: Line) {
    toasts.show("Took {line.day_name} out of the week. Undo brings it back.")
    id = line.row.id
    saved.change(book => book.remove_row(id))

    // The next row that's added may get its id.
    if @chosen_id == id { @chosen_id = none }
  }

  if lines.is_empty() {
    <p class="empty">"The week has no days yet."</p>
  } else {
    <p class="hint">
      "Choose a day to see who wasn't served. To move one, use its arrows or drag its handle."
    </p>
    <Sortable
      class="days"
      label="The week's days"
      items={lines}
      id={line => line.row.id}
      name={line => line.name()}
      by_handle_only={true}
      on.move={saved.change(book => value.apply(edit book.week.rows, row => row.id))}
    >
      view row(line) {
        is_chosen = @chosen_id == line.row.id
        <DayRow
          line={line}
          is_chosen={is_chosen}
          on.choose={@chosen_id = if is_chosen { none } else { line.row.id }}
          on.remove={remove(line)}
        />
      }
    </Sortable>
  }
}

view DayRow(line: Line, is_chosen: Bool, on.choose, on.remove) {
  live summary = tally(line.shift.steps)

  <div class="day-row">
    // A press anywhere on the row chooses it, and the button is there for the keyboard.
    <div class="face" role="presentation" on.click={on.choose()}>
      <button class="plain choose" aria-expanded={is_chosen}>
        <Icon name={icons.chevron_right}/>
        <b>{line.name()}</b>
        <small>{line.kind_name}</small>
      </button>
      <dl>
        <Split label="Opens with" till={line.shift.plan.opening}/>
        <Split label="Closes with" till={line.shift.closing}/>
        <div><dt>"Commission"</dt><dd>{@summary.commission.with_commas()}</dd></div>
        <div><dt>"Fares"</dt><dd>{line.shift.fares.with_commas()}</dd></div>
        <div>
          <dt>"Not served"</dt>
          <dd class.refused={@summary.unserved() > 0}>{@summary.unserved().with_commas()}</dd>
        </div>
      </dl>
      <Controls line={line} on.remove={on.remove()}/>
      <Notes shift={line.shift} is_bank_shut={line.row.is_bank_shut}/>
    </div>
    if is_chosen and not line.shift.steps.is_empty() {
      <div class="details"><Unserved day_name={line.day_name} steps={line.shift.steps}/></div>
    }
  </div>
}

view Controls(line: Line, on.remove) {
  fn set_bank_shut(is_shut: Bool) {
    id = line.row.id
    saved.change(book => book.set_bank_shut(id, is_shut))
  }

  fn move(places: Int) {
    id = line.row.id
    saved.change(book => book.move_row(id, places))
  }

  <div class="controls" role="presentation" on.click={event.stop_propagation()}>
    <label>
      <input
        type="checkbox"
        aria-label="Bank shut on {line.name()}"
        checked={line.row.is_bank_shut}
        on.change={set_bank_shut(checked)}
      />
      "Bank shut"
    </label>
    // Rows are tall on a phone, so these are easier there than a drag.
    <button
      class="ghost icon"
      aria-label="Move {line.name()} up"
      disabled={line.number == 1}
      on.click={move(-1)}
    >
      <Icon name={icons.arrow_up}/>
    </button>
    <button
      class="ghost icon"
      aria-label="Move {line.name()} down"
      disabled={line.number == saved.book.week.rows.size}
      on.click={move(1)}
    >
      <Icon name={icons.arrow_down}/>
    </button>
    <button class="ghost icon" aria-label="Remove {line.name()}" on.click={on.remove()}>
      <Icon name={icons.trash_2}/>
    </button>
  </div>
}

view Split(label: Str, till: Till) {
  <div class="till">
    <dt>{label}</dt>
    <dd class="cash">"{till.cash.with_commas()} cash"</dd>
    <dd class="phone">"{till.phone.with_commas()} phone"</dd>
  </div>
}

view Notes(shift: Shift, is_bank_shut: Bool) {
  <div class="notes">
    if shift.steps.is_empty() { <p>"This day has no customers."</p> }
    if is_bank_shut { <p>"The bank is shut."</p> }
    if shift.is_swapped {
      <p><b>"Swap: "</b> <span>{turning(shift.found, shift.plan.opening)}</span></p>
    }
    if shift.plan.trip is some(trip) {
      carried = till_at(shift.steps, shift.plan, trip.absence.leaves)
      <p>
        <b>"Trip at {clock(trip.absence.leaves)}: "</b> <span>{turning(carried, trip.refill)}</span>
      </p>
    }
  </div>
}
