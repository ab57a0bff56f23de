// Plays a day back against the clock, and reads out the till at that moment.
import icons { Icon }
import ../rules/counter { Step }
import ../rules/replay { Plan }
import ../rules/tally { tally, till_at }
import ../rules/till { Till }
import ../words { clock, story }
import ./chart { Chart }
import ./geometry { Hours }
import ./slider { Slider }

const minutes_a_second = 40.0

pub view Player(steps: [Step], plan: Plan, hours: Hours) {
  // While this is none the clock stays at closing time, wherever that moves to.
  var position: F64? = none
  var is_playing = false

  live now = @position.map(minute => minute.to_int_clamped(hours.start, hours.end)) else hours.end
  live so_far = steps.filter(step => step.visit.customer.minute <= @now)

  fn move_to(minute: F64) {
    @position = if minute < F64(hours.end) { minute } else { none }
    if @position is none { @is_playing = false }
  }

  fn play_or_pause() {
    if @now == hours.end { @position = F64(hours.start) }
    @is_playing = not @is_playing
  }

  task play {
    run while @is_playing

    var last_frame = await Window.next_frame()
    loop {
      frame = await Window.next_frame()

      // A hidden tab gets no frames, and the day shouldn't leap ahead when it's shown again.
      seconds = min(frame - last_frame, 250.0) / 1000.0
      last_frame = frame
      move_to((@position else F64(hours.end)) + seconds * minutes_a_second)
    }
  }

  <div class="player">
    <div class="bar">
      <button class="play" on.click={play_or_pause()}>
        if @is_playing {
          <Icon name={icons.pause}/> "Pause"
        } else {
          <Icon name={icons.play}/> "Replay"
        }
      </button>
      <Reading now={@now} till={till_at(steps, plan, @now)} earned={tally(@so_far).commission}/>
    </div>
    <Chart steps={steps} plan={plan} hours={hours} now={@now}/>
    <Slider
      label="Time of day"
      text={clock(@now)}
      least={hours.start}
      most={hours.end}
      at={@now}
      on.slide={
        @is_playing = false
        move_to(F64(value))
      }
    />
    <p class="story hint">
      if @now == hours.end {
        "Red dots are customers turned away: below for lack of cash, and above for lack of balance."
        if plan.trip is not none { " Rings were lost to the trip." }
      } else {
        {latest_stories(@so_far)}
      }
    </p>
  </div>
}

// The clock moves a minute at a time, so this tells of everyone who came in the same minute.
fn latest_stories(steps: [Step]) -> Text {
  minute = steps.last()?.visit.customer.minute else return "Nobody has come yet."
  steps.filter(step => step.visit.customer.minute == minute).map(story).join(" ")
}

view Reading(now: Int, till: Till, earned: Int) {
  <p class="reading">
    <b class="now">{clock(now)}</b>
    <span>
      <span class="cash"><b>{till.cash.with_commas()}</b> " cash"</span>
      " + "
      <span class="phone"><b>{till.phone.with_commas()}</b> " phone"</span>
      " = " <b>{(till.cash + till.phone).with_commas()}</b>
    </span>
    <span class="earned"><b>{earned.with_commas()}</b> " earned"</span>
  </p>
}
