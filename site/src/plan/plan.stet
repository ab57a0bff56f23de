// The main screen, where a plan is tried against one kind of day.
import widgets/tabs
import ../kind_tabs { KindTabs }
import ../made_up { MadeUpNotice, remove_made_up }
import ../state/chosen
import ../state/saved
import ../state/screen
import ../state/trial
import ../words { shillings }
import ./advice { Advice }
import ./opening { Opening }
import ./replay { Replay }
import ./trip { TripPanel }
import ./unserved { Unserved }

fn enter_own_days() {
  remove_made_up()
  screen.show(:days)
}

pub view PlanScreen() {
  <div class="screen">
    <div class="bar">
      <KindTabs/>
      <p class="hint lede">
        "Withdrawals use up the agent's cash, and deposits use up her phone balance. "
        <b>"Slide to divide the {shillings(saved.book.capital)} at {saved.book.shop}."</b>
        if saved.is_example_but_for_rounding {
          " It's a made-up shop, so "
          <button class="link" on.click={enter_own_days()}>"enter your own days"</button>
          " in place of its customers."
        }
      </p>
    </div>
    <MadeUpNotice kind={chosen.kind}/>
    <tabs.Panel id="kinds" style.padding="0">
      if trial.shown is some(replay) and trial.best is some(target) {
        <div class="board">
          <div class="pile">
            <Opening/>
            <Replay/>
          </div>
          <div class="pile side">
            <Advice target={target}/>
            <TripPanel/>
          </div>
          <Unserved day_name={replay.name} steps={replay.steps}/>
        </div>
      } else {
        <div class="panel nothing">
          <p>"No customers have been entered for {chosen.kind.name} yet."</p>
          <button class="primary" on.click={screen.show(:days)}>"Enter a day"</button>
        </div>
      }
    </tabs.Panel>
  </div>
}
