// The main screen, where a plan is tried against one kind of day.
import widgets/tabs
import ../kind_tabs { KindTabs }
import ../state/saved
import ../state/trial
import ../words { shillings }
import ./advice { Advice }
import ./opening { Opening }
import ./replay { Replay }
import ./trip { TripPanel }
import ./unserved { Unserved }

pub view PlanScreen() {
  <div class="screen">
    <div class="bar">
      <KindTabs/>
      <p class="hint">
        "{saved.book.shop} has {shillings(saved.book.capital)}. Slide to divide it between notes and the phone."
      </p>
    </div>
    <tabs.Panel id="kinds" class="board">
      <div class="pile">
        <Opening/>
        <Replay/>
      </div>
      <div class="pile side">
        if trial.best is some(target) { <Advice target={target}/> }
        <TripPanel/>
      </div>
      if trial.shown is some(replay) { <Unserved day_name={replay.name} steps={replay.steps}/> }
    </tabs.Panel>
  </div>
}
