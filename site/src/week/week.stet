// The screen where days are lined up, and the till is carried from each to the next.
import icons { Icon }
import ../input/whole_field { WholeField }
import ../made_up { MadeUpNotice }
import ../rules/carry { Habit, Lineup, add_up }
import ../rules/till { largest_rounding }
import ../state/saved
import ../words { shillings }
import ./add_row { AddRow }
import ./chart { WeekChart }
import ./rows { Rows, lines_of }

pub view WeekScreen() {
  live lineup = saved.book.lineup()
  live lines = lines_of(saved.book, @lineup.run(:follows_card))

  <div class="screen week">
    <header class="bar">
      <hgroup>
        <h2>"The week"</h2>
        <p>"{saved.book.shop} · Working capital {shillings(saved.book.capital)}"</p>
      </hgroup>
      <button class="primary" on.click={Window.print()}><Icon name={icons.printer}/>"Print"</button>
    </header>
    <Notices/>
    <Habits lineup={@lineup}/>
    if not @lines.is_empty() { <WeekChart lines={@lines}/> }
    <section class="panel" id="week-days">
      <header>
        <h2>"Day by day, following the card"</h2>
        <div class="settings">
          <FirstMorning lineup={@lineup}/>
          <RoundingField rounding={@lineup.rounding}/>
        </div>
      </header>
      <Rows lines={@lines}/>
      <AddRow/>
    </section>
  </div>
}

// There's one for each kind, in the order that the week first comes to them.
view Notices() {
  live rows = saved.book.week.rows

  <div class="notices">
    for at, row in @rows {
      if @rows[..at].all(earlier => earlier.kind_id != row.kind_id) {
        <MadeUpNotice kind={saved.book.kind_of(row)} is_named={true}/>
      }
    }
  </div>
}

view Habits(lineup: Lineup) {
  <section class="panel" id="habits">
    <h2>"The week's commission, after fares"</h2>
    <dl>
      for habit in Habit.all {
        totals = add_up(lineup.run(habit))
        <div>
          <dt>{habit.label}</dt>
          <dd class="earned">{shillings(totals.earned)}</dd>
          <dd>"{totals.unserved.with_commas()} not served"</dd>
        </div>
      }
    </dl>
    <p class="hint">
      "Trips and shut banks apply to all three. The card goes by an average day, so in a given week another habit may earn more."
    </p>
  </section>
}

view FirstMorning(lineup: Lineup) {
  <div class="setting">
    <WholeField
      label="Cash on the first morning, in KSh"
      number={lineup.first.cash}
      least={0}
      most={lineup.first.capital}
      on.enter={saved.change(it => it.set_first_cash(value))}
    />
    <p class="hint">
      "She starts with {lineup.first.cash.with_commas()} in cash and {lineup.first.phone.with_commas()} on the phone."
    </p>
  </div>
}

view RoundingField(rounding: Int) {
  <div class="setting">
    <WholeField
      label="Round swaps and trips to"
      number={rounding}
      least={1}
      most={largest_rounding}
      on.enter={saved.change(it => it.rounding = value)}
    />
    if rounding > 1 {
      <p class="hint">"Swaps and trips are rounded to {shillings(rounding)}."</p>
    } else {
      <p class="hint unit">"That's in KSh."</p>
    }
  </div>
}
