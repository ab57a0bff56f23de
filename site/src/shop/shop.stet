// The facts about the shop that hold on every kind of day.
import ../input/name_field { NameField }
import ../input/whole_field { WholeField }
import ../rules/customer { max_shillings }
import ../rules/replay { longest_trip, shortest_trip }
import ../state/saved
import ./files { ShopFiles }
import ./hours { TripHours }
import ./rates { Rates }

pub view ShopScreen() {
  <div class="shop">
    <div class="pile">
      <Agent/>
      <TripTerms/>
      <SwapTerms/>
      <ShopFiles/>
    </div>
    <Rates/>
  </div>
}

view Agent() {
  <section class="panel">
    <h2>"The agent"</h2>
    <NameField
      label="Shop name"
      name={saved.book.shop}
      on.enter={saved.change(it => it.shop = copy value)}
    />
    <WholeField
      label="Working capital, in KSh"
      number={saved.book.capital}
      least={1}
      most={max_shillings}
      on.enter={saved.change(it => it.set_capital(value))}
    />
    <p class="hint">"That's her cash and her phone balance together, without any commission."</p>
  </section>
}

view TripTerms() {
  live terms = saved.book.terms

  <section class="panel">
    <h2>"A refill trip"</h2>
    <div class="pair">
      <WholeField
        label="Minutes closed"
        number={@terms.minutes}
        least={shortest_trip}
        most={longest_trip}
        unit="minutes"
        on.enter={saved.change(it => it.terms.minutes = value)}
      />
      <WholeField
        label="Return fare, in KSh"
        number={@terms.fare}
        least={0}
        most={max_shillings}
        on.enter={saved.change(it => it.terms.fare = value)}
      />
      <TripHours/>
    </div>
    <p class="hint">"Keep to the hours when the bank or the super agent will be open."</p>
  </section>
}

view SwapTerms() {
  <section class="panel">
    <h2>"A morning swap"</h2>
    <WholeField
      label="Fare for a morning swap"
      number={saved.book.swap_fare}
      least={0}
      most={max_shillings}
      on.enter={saved.change(it => it.swap_fare = value)}
    />
    <p class="hint">
      "That's in KSh, and comes out of commission. She swaps to the target's split before opening, so no customer is lost."
    </p>
  </section>
}
