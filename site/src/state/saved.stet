// The book that's kept in this browser, and its earlier versions, for Undo.
import storage
import extra/undo
import ../rules/book { Book }
import ../rules/example

part key_run

pub const example_shop = example.shop()

var history = undo.History<Book>.new(max_steps: 100)

// Going back to a version from before another tab's change would erase that change.
live slot = storage.slot("book", example_shop, on.outside_change: forget_versions())

pub live book: Book = @slot.value
pub live is_unreadable = @slot.is_unreadable

// Nothing at all has been changed, so nothing would be lost if another shop took its place.
pub live is_untouched_example = @book == example_shop

// Plan goes by this one, as nothing that it shows may depend on the week's rounding.
pub live is_example_but_for_rounding = @book == Book { ..example_shop, rounding: @book.rounding }

pub live can_undo = @has_run_changed_book or @history.can_undo()
pub live can_redo = not @has_run_changed_book and @history.can_redo()

fn forget_versions() {
  @history.clear()
  @before_run = none
}

pub fn change(make_change: pure fn(edit Book)) {
  end_run()
  before = copy @book
  @slot.change(it => make_change(edit it))
  if @book != before { @history.record(before) }
}

pub fn step_back() {
  end_run()
  var version = copy @book
  if @history.undo(edit version) { @slot.set(version) }
}

pub fn step_forward() {
  end_run()
  var version = copy @book
  if @history.redo(edit version) { @slot.set(version) }
}
