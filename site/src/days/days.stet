// The screen where the supervisor enters typical days.
import icons { Icon }
import random
import widgets/tabs
import widgets/toasts
import ../input/name_field { NameField }
import ../kind_tabs { KindTabs }
import ../made_up { MadeUpNotice, remove_made_up }
import ../state/chosen
import ../state/editing
import ../state/saved
import ../words { clock }
import ./crowd_dialog { CrowdDialog }
import ./customers { Customers }
import ./demand { Demand }
import ./one_customer { OneCustomer }
import ./paste { PasteDialog }

// Few shops are open this early, so an earlier time is probably an afternoon's without its "pm".
const dawn = 6 * 60

pub view DaysScreen() {
  // The dialogs are outside the day's panel, so they stay open if another tab takes that day away.
  var is_pasting = false
  var is_adding_crowd = false

  <div class="screen">
    <div class="bar">
      <KindTabs/>
      <button on.click={editing.add_kind()}><Icon name={icons.plus}/>"Add a kind of day"</button>
    </div>
    if saved.book.kinds.any(kind => kind.made_up_count() > 0) {
      <div class="bar">
        <MadeUpNotice kind={chosen.kind}/>
        <button on.click={remove_made_up()}>"Remove the made-up customers"</button>
      </div>
    }
    <tabs.Panel id="kinds" class="editor" key={chosen.kind.id}>
      <KindPanel/>
      <tabs.Panel id="days" class="day" key={chosen.day.id}>
        <DayPanel on.add_crowd={@is_adding_crowd = true} on.paste_logbook={@is_pasting = true}/>
      </tabs.Panel>
    </tabs.Panel>
  </div>
  if @is_adding_crowd { <CrowdDialog on.close={@is_adding_crowd = false}/> }
  if @is_pasting { <PasteDialog on.close={@is_pasting = false}/> }
}

view KindPanel() {
  fn add_similar() {
    var rng = random.new(Random.below(1_000_000_000))
    editing.add_day(chosen.day.varied(edit rng))
  }

  fn remove() {
    toasts.show("Removed {chosen.kind.name}. Undo brings it back.")
    editing.remove_kind()
  }

  <section class="panel">
    <NameField label="Kind of day" name={chosen.kind.name} on.enter={editing.rename_kind(value)}/>
    <tabs.Tabs
      id="days"
      class="day-list"
      aria-label="Days"
      is_vertical={true}
      items={chosen.kind.days.map(day => day.id)}
      selected={chosen.day.id}
      on.select={chosen.choose_day(value)}
    >
      view label(id) {
        day = chosen.kind.days.first_where(it => it.id == id) else return
        <b>{day.name}</b>
        <small>{day.entries.size.with_noun("customer", "customers")}</small>
      }
    </tabs.Tabs>
    <button on.click={editing.add_day([])}><Icon name={icons.plus}/>"Add a blank day"</button>
    <button disabled={chosen.day.entries.is_empty()} on.click={add_similar()}>
      <Icon name={icons.shuffle}/>"Add a similar day"
    </button>
    <p class="hint">
      "A target is safer if it's tried on several days. A similar day shifts this one's times and sums a little."
    </p>
    <button class="ghost danger" disabled={saved.book.kinds.size == 1} on.click={remove()}>
      "Remove this kind of day"
    </button>
  </section>
}

view DayPanel(on.add_crowd, on.paste_logbook) {
  live before_dawn = chosen.day.customers().count(customer => customer.minute < dawn)

  fn remove() {
    toasts.show("Removed {chosen.day.name}. Undo brings it back.")
    editing.remove_day()
  }

  <section class="panel">
    <div class="title">
      <NameField
        label="Name of this day"
        name={chosen.day.name}
        on.enter={editing.rename_day(value)}
      />
      <button class="ghost danger" disabled={chosen.kind.days.size == 1} on.click={remove()}>
        "Remove this day"
      </button>
    </div>
    if chosen.day.entries.is_empty() {
      <p class="empty">
        "This day has no customers yet, so it's left out of the plan. Describe a crowd, paste a logbook, or add them one by one."
      </p>
    } else {
      <Demand customers={chosen.day.customers()}/>
    }
    if @before_dawn > 0 {
      <p class="alert warning" role="alert">
        "This day has {@before_dawn.with_noun("customer", "customers")} before {clock(dawn)}. If you meant the afternoon, write their times as 2:30 pm or 14:30."
      </p>
    }
    <div class="row">
      <button on.click={on.add_crowd()}><Icon name={icons.users}/>"Add a crowd"</button>
      <button on.click={on.paste_logbook()}>
        <Icon name={icons.clipboard_paste}/>"Paste a logbook"
      </button>
    </div>
  </section>
  <section class="panel">
    <h2>"Customers"</h2>
    <OneCustomer/>
    if not chosen.day.entries.is_empty() { <Customers/> }
  </section>
}
