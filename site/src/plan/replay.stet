import widgets/tabs
import ../state/chosen
import ../state/trial
import ./day_tabs { DayTabs }
import ./geometry
import ./player { Player }

pub view Replay() {
  live hours = geometry.hours_for(trial.outlook, trial.plan)

  <section class="panel" id="replay" aria-label="Replay">
    <DayTabs hours={@hours}/>
    <tabs.Panel id="replays" style.padding="0">
      if trial.shown is some(replay) {
        <Player
          key={(chosen.kind.id, replay.day_id)}
          steps={replay.steps}
          plan={trial.plan}
          hours={@hours}
        />
      }
    </tabs.Panel>
  </section>
}
