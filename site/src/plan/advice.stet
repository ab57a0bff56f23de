// The morning target for the chosen kind of day, and how the plan that's being tried compares.
import icons { Icon }
import ../rules/target { Target }
import ../state/trial
import ../words { clock, margin, swap_advice }

pub view Advice(target: Target) {
  live best = trial.outlook.total(target.plan)
  live tried = trial.outlook.total(trial.plan)

  <section class="panel" id="advice">
    <h2><Icon name={icons.sunrise}/>"Morning target"</h2>
    <p class="plan">
      "Open with " <b>"{target.plan.opening.cash.with_commas()} cash"</b>
      " and " <b>"{target.plan.opening.phone.with_commas()} phone"</b>
      match target.plan.trip {
        some(trip) => ", and leave at " <b>{clock(trip.absence.leaves)}</b> " to refill."
        none => ", and stay open all day."
      }
    </p>
    <p class="swap">{swap_advice(target)}</p>
    <div class="compare">
      <p>
        if @tried < @best {
          "That earns {margin(target.commission - trial.outlook.per_day(@tried))} a day more than this plan."
        } else if trial.plan == target.plan {
          "This plan is the target."
        } else {
          "This plan earns just as much."
        }
      </p>
      <button
        class="primary"
        disabled={trial.plan == target.plan}
        on.click={trial.adopt(target.plan)}
      >
        "Try the target"
      </button>
    </div>
  </section>
}
