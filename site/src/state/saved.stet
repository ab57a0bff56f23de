// The book that's kept in this browser, and the part of it that's being looked at.
import storage
import ../rules/book { Book }
import ../rules/example

const example_shop = example.shop()

live slot = storage.slot("book", example_shop)

var kind_id = 0
var day_id = 0

pub live book: Book = @slot.value

// If the chosen kind or day has gone, the first takes its place.
pub live kind = @book.kinds.first_where(it => it.id == @kind_id) else @book.kinds[0]

pub live day = @kind.days.first_where(it => it.id == @day_id) else @kind.days[0]

pub fn choose_kind(id: Int) { (@kind_id, @day_id) = (id, 0) }

pub fn choose_day(id: Int) { @day_id = id }
