// The plan that the supervisor is trying out, and what it would earn.
import ../rules/replay { Plan }
import ../rules/till { nearest }
import ./saved

// Until the slider is moved, the capital is split down the middle.
var wanted_cash: Int? = none

pub live outlook = saved.book.outlook(saved.kind)
pub live opening_stop = nearest(@outlook.stops, @wanted_cash else (@outlook.capital / 2))
pub live opening = @outlook.stops[@opening_stop]
pub live plan = Plan { opening: @opening }

// What each of the slider's stops would earn.
pub live opening_totals = @outlook.stops.map(opening => @outlook.total(Plan { opening }))

pub fn open_with(cash: Int) { @wanted_cash = cash }
