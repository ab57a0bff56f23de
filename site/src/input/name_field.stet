// A field for a name, which says so when it refuses a blank one.
import ./refusals

pub view NameField(label: Str, name: Str, on.enter: Text) {
  fn enter(typed: Str) {
    if not typed.is_blank() { return on.enter(typed.trim()) }
    refusals.tell("{label}: A blank name wasn't kept. Enter a name.")
  }

  <label>{label} <input value={name} on.change={enter(value)}/></label>
}
