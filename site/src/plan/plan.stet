// The main screen, where a plan is tried against one kind of day.
import widgets/tabs
import ../kind_tabs { KindTabs }
import ../state/saved
import ../state/trial
import ../words { shillings }
import ./opening { Opening }
import ./replay { Replay }
import ./unserved { Unserved }

pub view PlanScreen() {
  <div class="screen">
    <div class="bar">
      <KindTabs/>
      <p class="hint">
        "{saved.book.shop} has {shillings(saved.book.capital)}. Slide to divide it between notes and the phone."
      </p>
    </div>
    <tabs.Panel id="kinds" style.padding="0">
      <div class="pile">
        <Opening/>
        <Replay/>
        if trial.shown is some(replay) { <Unserved day_name={replay.name} steps={replay.steps}/> }
      </div>
    </tabs.Panel>
  </div>
}
