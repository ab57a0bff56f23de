// A form for typing customers in one after another.
import ../rules/customer { Amount, Customer, Errand }
import ../rules/notation { read_time }
import ../state/editing
import ../words { clock, shillings }
import ./destination { Destination }

pub view OneCustomer() {
  var time = ""
  var errand = Errand.withdrawal
  var amount: Amount? = none
  var news = ""

  fn add() {
    (some(minute), some(sum)) = (read_time(@time), @amount) else {
      @news = "Enter a time, such as 09:30 or 2:30 pm, and an amount."
      return
    }

    editing.add_customers([Customer { minute, errand: @errand, amount: sum }])
    @news = "Added a {@errand.name} of {shillings(sum)} at {clock(minute)}."
    (@time, @amount) = ("", none)
    Window.focus("arrival")
  }

  <Destination/>
  <form on.submit={add()}>
    <label>
      "Arrives at" <input id="arrival" placeholder="09:30" autocomplete="off" value={edit @time}/>
    </label>
    <label>"Wants a" <ErrandChoice errand={edit @errand}/></label>
    <label>
      "Amount, in KSh" <input inputmode="numeric" autocomplete="off" value={edit @amount}/>
    </label>
    <button class="primary">"Add customer"</button>
    <p class="hint" role="status">{@news}</p>
  </form>
}

pub view ErrandChoice(edit errand: Errand) {
  <select value={edit @errand}>
    for choice in Errand.all { <option value={choice.name}>{choice.label}</option> }
  </select>
}
