// Tells of the example's customers, and removes them.
import widgets/toasts
import ./rules/book { Kind }
import ./state/saved

pub fn remove_made_up() {
  saved.change(book => book.remove_made_up())
  toasts.show("Removed the made-up customers from every kind of day. Undo brings them back.")
}

// This goes wherever a kind's days or its target are shown.
pub view MadeUpNotice(kind: Kind, is_named: Bool = false) {
  live count = kind.made_up_count()

  if @count > 0 {
    <p class="made-up">
      if is_named { "{kind.name} · " }
      <span>"Includes {@count.with_noun("made-up customer")} from the example"</span>
    </p>
  }
}
