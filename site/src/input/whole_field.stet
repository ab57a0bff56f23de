// A field for a whole number, which says what's allowed when it refuses one.
import ../rules/notation { read_sum }
import ./refusals

// It holds text, since all that a number's field can say is "This isn't valid."
pub view WholeField(
  label: Str,
  number: Int,
  least: Int,
  most: Int,
  unit: Str = "shillings",
  on.enter: Int,
) {
  fn enter(typed: Str) {
    if read_sum(typed) is some(entered) and least <= entered <= most { return on.enter(entered) }
    allowed = "whole {unit}, from {least.with_commas()} to {most.with_commas()}"
    refusals.tell_each_time("{label}: Enter {allowed}.")
  }

  <label>{label} <input inputmode="numeric" value="{number}" on.change={enter(value)}/></label>
}
