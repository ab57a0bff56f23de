// A small drawing of each day of the chosen kind, which picks the one to replay.
import widgets/tabs
import ../rules/tally { tally }
import ../state/chosen
import ../state/trial
import ../words { shillings }
import ./bands { Bands }
import ./geometry { Hours }

// Its panel is `<tabs.Panel id="replays">`.
pub view DayTabs(hours: Hours) {
  <tabs.Tabs
    id="replays"
    class="days"
    aria-label="Days"
    items={trial.replays.map(replay => replay.day_id)}
    selected={trial.shown?.day_id else 0}
    on.select={chosen.choose_day(value)}
  >
    view label(id) {
      replay = trial.replays.first_where(it => it.day_id == id) else return
      summary = tally(replay.steps)
      <span class="thumbnail"><Bands steps={replay.steps} plan={trial.plan} hours={hours}/></span>
      <span class="summary">
        <b>{replay.name}</b>
        <small>{shillings(summary.commission - trial.plan.fare())}</small>
        if summary.unserved() == 0 {
          <small>"All served"</small>
        } else {
          <small class="unserved">"{summary.unserved().with_commas()} not served"</small>
        }
      </span>
    }
  </tabs.Tabs>
}
