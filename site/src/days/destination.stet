import ../state/chosen
import ../state/saved

// Every form that adds customers shows this, since another tab can change where they'll go.
pub view Destination() {
  <p class="destination" aria-live="polite">
    "Adding to " <b>"{saved.book.shop} · {chosen.kind.name} · {chosen.day.name}"</b>
  </p>
}
