// The book that's kept in this browser, and its earlier versions, for Undo.
import storage
import extra/undo
import ../rules/book { Book }
import ../rules/example

pub const example_shop = example.shop()

var history = undo.History<Book>.new(max_steps: 100)

// The book from before a choice that's still being made. It joins the history once that's settled.
var before_choice: Book? = none

// Going back to a version from before another tab's change would erase that change.
live slot = storage.slot("book", example_shop, on.outside_change: forget_versions())

pub live book: Book = @slot.value
pub live is_unreadable = @slot.is_unreadable

// Nothing at all has been changed, so nothing would be lost if another shop took its place.
pub live is_untouched_example = @book == example_shop

// Plan goes by this one, as nothing that it shows may depend on the week's rounding.
pub live is_example_but_for_rounding = @book == Book { ..example_shop, bundle: @book.bundle }

live has_chosen = @before_choice is some(before) and before != @book
pub live can_undo = @has_chosen or @history.can_undo()
pub live can_redo = not @has_chosen and @history.can_redo()

fn forget_versions() {
  @history.clear()
  @before_choice = none
}

// A change that's saved at once, but that the next choice replaces, until `settle` is called.
pub fn choose(make_change: pure fn(edit Book)) {
  (shown, before) = (copy @book, copy (@before_choice else @book))
  @before_choice = before
  @slot.change(it => {
    // The two differ if another tab has saved, and this one hasn't heard yet.
    if it == shown { it = copy before }
    make_change(edit it)
  })
}

pub fn settle() {
  if @before_choice.take() is some(before) and before != @book { @history.record(before) }
}

pub fn change(make_change: pure fn(edit Book)) {
  settle()
  before = copy @book
  @slot.change(it => make_change(edit it))
  if @book != before { @history.record(before) }
}

pub fn step_back() {
  settle()
  var version = copy @book
  if @history.undo(edit version) { @slot.set(version) }
}

pub fn step_forward() {
  settle()
  var version = copy @book
  if @history.redo(edit version) { @slot.set(version) }
}
