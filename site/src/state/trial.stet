// The plan that the supervisor is trying out, and what it would earn.
import ../rules/counter { Step }
import ../rules/replay { Plan }
import ../rules/till { nearest }
import ./saved

pub data Replay { day_id: Int, name: Text, steps: List<Step> }

// Until the slider is moved, the capital is split down the middle.
var wanted_cash: Int? = none

pub live outlook = saved.book.outlook(saved.kind)
pub live opening_stop = nearest(@outlook.stops, @wanted_cash else (@outlook.capital / 2))
pub live opening = @outlook.stops[@opening_stop]
pub live plan = Plan { opening: @opening }

// What each of the slider's stops would earn.
pub live opening_totals = @outlook.stops.map(opening => @outlook.total(Plan { opening }))

pub live replays = saved.kind.entered_days().map(day => {
  Replay { day_id: day.id, name: day.name, steps: day.queue(saved.book.tariff).replay(@plan) }
})

// The day that's drawn at full size. It's none if no day of this kind has any customers.
pub live shown: Replay? = @replays.get(@replays.find_where(it => it.day_id == saved.day.id) else 0)

pub fn open_with(cash: Int) { @wanted_cash = cash }
