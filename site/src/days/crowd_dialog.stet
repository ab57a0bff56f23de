// Adds many customers at once, from a rough description.
import random
import widgets/dialog
import ../rules/crowd { Crowd, Headcount }
import ../rules/customer { Amount, Errand }
import ../rules/notation { read_time }
import ../state/editing
import ./destination { Destination }
import ./one_customer { ErrandChoice }

pub view CrowdDialog(on.close) {
  var count: Headcount? = 20
  var errand = Errand.withdrawal
  var from_text = "08:00"
  var until_text = "11:00"
  var least: Amount? = 500
  var most: Amount? = 5000
  var problem = ""

  fn refuse(reason: Str) { @problem = reason }

  fn add() {
    headcount = @count else return refuse("Say how many customers come.")
    (some(from), some(until)) = (read_time(@from_text), read_time(@until_text))
      else return refuse("Enter times such as 09:30 or 2:30 pm.")
    (some(smallest), some(largest)) = (@least, @most) else return refuse("Enter both amounts.")
    if from > until { return refuse("The last arrival can't be before the first.") }
    if smallest > largest {
      return refuse("The largest amount can't be below the smallest.")
    }

    described = Crowd {
      errand: @errand,
      count: headcount,
      from,
      until,
      least: smallest,
      most: largest,
    }

    var rng = random.new(Random.below(1_000_000_000))
    editing.add_customers(described.customers(edit rng))
    on.close()
  }

  <dialog.AlertDialog aria-label="Add a crowd" on.close={on.close()}>
    <form on.submit={add()} on.input={@problem = ""}>
      <h2>"Add a crowd"</h2>
      <Destination/>
      <p class="hint">
        "Describe a rush, and its customers are drawn at random, and count as your own. Small sums come more often than large ones."
      </p>
      <div class="pair">
        <label>"How many" <input inputmode="numeric" value={edit @count}/></label>
        <label>"Each wants a" <ErrandChoice errand={edit @errand}/></label>
        <label>"Arriving from" <input value={edit @from_text}/></label>
        <label>"Until" <input value={edit @until_text}/></label>
        <label>"Smallest, in KSh" <input inputmode="numeric" value={edit @least}/></label>
        <label>"Largest, in KSh" <input inputmode="numeric" value={edit @most}/></label>
      </div>
      if @problem != "" { <p class="danger" role="alert">{@problem}</p> }
      <footer>
        <button type="button" on.click={on.close()}>"Cancel"</button>
        <button class="primary">"Add them"</button>
      </footer>
    </form>
  </dialog.AlertDialog>
}
