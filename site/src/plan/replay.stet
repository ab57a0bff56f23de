import widgets/tabs
import ../state/trial
import ./chart { Chart }
import ./day_tabs { DayTabs }
import ./geometry

pub view Replay() {
  live hours = geometry.hours_for(trial.outlook, trial.plan)

  <section class="panel" id="replay" aria-label="Replay">
    <DayTabs hours={@hours}/>
    <tabs.Panel id="replays" style.padding="0">
      if trial.shown is some(replay) {
        <Chart steps={replay.steps} plan={trial.plan} hours={@hours}/>
      }
    </tabs.Panel>
  </section>
}
