// Adds a day's customers from a logbook or a spreadsheet.
import widgets/dialog
import ../rules/logbook
import ../state/editing
import ./destination { Destination }

// This outlasts the dialog, so that a stray Escape loses nothing.
var text = ""

pub view PasteDialog(on.close) {
  live reading = logbook.read(@text)
  live is_ready = @reading.unread.is_empty() and not @reading.customers.is_empty()

  fn finish() {
    @text = ""
    on.close()
  }

  fn add() {
    if not @is_ready { return }
    editing.add_customers(@reading.customers)
    finish()
  }

  <dialog.AlertDialog aria-label="Paste a logbook" on.close={on.close()}>
    <form on.submit={add()}>
      <h2>"Paste a logbook"</h2>
      <Destination/>
      <label>
        "One customer to a line: time, withdrawal or deposit, and amount"
        <textarea
          id="logbook"
          rows="8"
          placeholder="08:15 withdrawal 2,500\n08:40 deposit 1000\n2:05 pm w 700"
          value={edit @text}
          style.min-height="10rem"
          style.max-height="50vh"
        ></textarea>
      </label>
      <p class="hint">
        "Straight after a comma, an amount with commas needs quotes: 09:15,deposit,\"2,500\""
      </p>
      if @reading.unread.first() is some(number) {
        <p class="danger" role="alert">
          "Line {number} can't be read: “{@text.lines()[number - 1].trim().first_bytes(60)}”."
          if @reading.unread.size > 1 {
            " Nor can {(@reading.unread.size - 1).with_commas()} more."
          }
        </p>
      }
      <footer>
        <button type="button" on.click={finish()}>"Cancel"</button>
        <button class="primary" disabled={not @is_ready}>
          "Add {@reading.customers.size.with_noun("customer", "customers")}"
        </button>
      </footer>
    </form>
  </dialog.AlertDialog>
}
