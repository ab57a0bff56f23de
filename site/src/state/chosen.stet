// The kind of day, and the day of that kind, that are being looked at.
import ./saved

var kind_id = 0
var day_id = 0

// If the chosen kind or day has gone, the first takes its place.
pub live kind = saved.book.kinds.first_where(it => it.id == @kind_id) else saved.book.kinds[0]

pub live day = @kind.days.first_where(it => it.id == @day_id) else @kind.days[0]

pub fn choose_kind(id: Int) { (@kind_id, @day_id) = (id, 0) }

pub fn choose_day(id: Int) { @day_id = id }
