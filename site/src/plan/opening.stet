import icons { Icon }
import ../state/trial
import ../words { shillings }
import ./heat_slider { HeatSlider }

pub view Opening() {
  live earned = trial.outlook.per_day(trial.outlook.total(trial.plan))

  <section class="panel" id="opening" aria-label="Opening split">
    <dl>
      <div class="cash">
        <dt><Icon name={icons.banknote}/>"Opening cash"</dt>
        <dd>{shillings(trial.opening.cash)}</dd>
      </div>
      <div class="phone">
        <dt><Icon name={icons.smartphone}/>"Phone balance"</dt>
        <dd>{shillings(trial.opening.phone)}</dd>
      </div>
      <div class="earned">
        <dt>
          if trial.trip is none { "Commission a day" } else { "Commission a day, less the fare" }
        </dt>
        <dd>{shillings(@earned)}</dd>
      </div>
    </dl>
    <HeatSlider
      label="Opening cash"
      outlook={trial.outlook}
      totals={trial.opening_totals}
      stop={trial.opening_stop}
      on.slide={trial.open_with(value)}
    />
  </section>
}
