// Puts one of the entered days at the end of the week.
import icons { Icon }
import ../rules/week { most_rows }
import ../state/saved

data Choice { key code: Text, kind_id: Int, day_id: Int, label: Text }

pub view AddRow() {
  var code = ""

  live choices = saved.book.kinds.flat_map(kind => kind.days.map(day => Choice {
    code: "{kind.id}-{day.id}",
    kind_id: kind.id,
    day_id: day.id,
    label: "{kind.name} · {day.name}",
  }))

  // If the chosen day has gone, the first takes its place.
  live chosen = @choices.first_where(it => it.code == @code) else @choices[0]

  fn add() {
    (kind_id, day_id) = (@chosen.kind_id, @chosen.day_id)
    saved.change(book => book.add_row(kind_id, day_id))
  }

  <form on.submit={add()}>
    <label>
      "Day to add"
      <select value={@chosen.code} on.change={@code = value}>
        for choice in @choices { <option value={choice.code}>{choice.label}</option> }
      </select>
    </label>
    <button disabled={saved.book.week.is_full()}><Icon name={icons.plus}/>"Add to the week"</button>
    <p class="hint" role="status">
      if saved.book.week.is_full() { "The week is full, at {most_rows} days." }
    </p>
  </form>
}
