// The book that's kept in this browser, and the part of it that's being looked at.
import storage
import extra/undo
import ../rules/book { Book }
import ../rules/example

pub const example_shop = example.shop()

var history = undo.History<Book>.new(max_steps: 100)

// The book from before a choice that's still being made. It joins the history once that's settled.
var before_choice: Book? = none

// Going back to a version from before another tab's change would erase that change.
live slot = storage.slot("book", example_shop, on.outside_change: forget_versions())

var kind_id = 0
var day_id = 0

pub live book: Book = @slot.value
pub live is_example = @book == example_shop
pub live is_unreadable = @slot.is_unreadable

// Plan doesn't depend on the week's rounding, even in saying that this is the example.
pub live is_example_on_plan = @book == Book { ..example_shop, bundle: @book.bundle }

// If the chosen kind or day has gone, the first takes its place.
pub live kind = @book.kinds.first_where(it => it.id == @kind_id) else @book.kinds[0]

pub live day = @kind.days.first_where(it => it.id == @day_id) else @kind.days[0]

live has_chosen = @before_choice is some(before) and before != @book
pub live can_undo = @has_chosen or @history.can_undo()
pub live can_redo = not @has_chosen and @history.can_redo()

fn forget_versions() {
  @history.clear()
  @before_choice = none
}

// A change that's saved at once, but that the next choice replaces, until `settle` is called.
pub fn choose(make_change: pure fn(edit Book)) {
  (shown, before) = (copy @book, copy (@before_choice else @book))
  @before_choice = before
  @slot.change(it => {
    // The two differ if another tab has saved, and this one hasn't heard yet.
    if it == shown { it = copy before }
    make_change(edit it)
  })
}

pub fn settle() {
  if @before_choice.take() is some(before) and before != @book { @history.record(before) }
}

pub fn change(make_change: pure fn(edit Book)) {
  settle()
  before = copy @book
  @slot.change(it => make_change(edit it))
  if @book != before { @history.record(before) }
}

pub fn step_back() {
  settle()
  var version = copy @book
  if @history.undo(edit version) { @slot.set(version) }
}

pub fn step_forward() {
  settle()
  var version = copy @book
  if @history.redo(edit version) { @slot.set(version) }
}

pub fn choose_kind(id: Int) { (@kind_id, @day_id) = (id, 0) }

pub fn choose_day(id: Int) { @day_id = id }
