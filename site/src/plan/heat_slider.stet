// A slider that divides the capital, and is colored by what each of its stops would earn.
import ../rules/outlook { Outlook }
import ../rules/peak { peak }
import ../words { shillings }
import ./slider { Slider }

// `totals` has one total for each of the outlook's stops, and `on.slide` is given the cash.
pub view HeatSlider(label: Str, outlook: Outlook, totals: [Int], stop: Int, on.slide: Int) {
  live last = outlook.stops.size - 1
  live lowest = totals.min() else 0
  live highest = totals.max() else 0
  live chosen = outlook.stops[stop]

  fn percent(at: Int) -> F64 { 100.0 * F64(at) / F64(@last) }

  <div class="heat">
    <div class="scale">
      <div class="stops" aria-hidden="true" style.--last={@last}>
        for at, total in totals key at {
          <i style.--heat={heat(total, @lowest, @highest)}></i>
        }
      </div>
      if @highest > @lowest {
        <span class="best" style.left="{percent(peak(totals))}%">"Best"</span>
      }
      <span class="thumb" style.left="{percent(stop)}%"></span>
      <Slider
        label={label}
        text="{shillings(@chosen.cash)} in cash and {shillings(@chosen.phone)} on the phone"
        most={@last}
        at={stop}
        on.slide={on.slide(outlook.stops[value].cash)}
      />
    </div>
    <div class="ends">
      <span>"No cash"</span>
      <span class="legend">
        {shillings(outlook.per_day(@lowest))}
        <i></i>
        "{outlook.per_day(@highest).with_commas()} a day"
      </span>
      <span>"All cash"</span>
    </div>
  </div>
}

// From 0 for the poorest stop to 1 for the richest.
fn heat(total: Int, lowest: Int, highest: Int) -> F64 {
  if highest == lowest { 0.5 } else { F64(total - lowest) / F64(highest - lowest) }
}
