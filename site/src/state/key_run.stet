// Makes a run of keys in a list one change, to the choice that the keys end on.
//
// A closed list makes a choice at each key, so typing 09:30 passes through 00:00. Each choice is
// saved at once, but in place of the one before it, so that passing through leaves no trace. The
// run joins Undo's history when it ends. Any other change ends it too, and so do Undo and Redo.
part of saved

// The book as it was before the run. It's none while there's no run.
var before_run: Book? = none

live has_run_changed_book = @before_run is some(before) and before != @book

fn change_in_run(make_change: pure fn(edit Book)) {
  (shown, before) = (copy @book, copy (@before_run else @book))
  @before_run = before
  @slot.change(it => {
    // The two differ if another tab has saved, and this one hasn't heard yet.
    if it == shown { it = copy before }
    make_change(edit it)
  })
}

fn end_run() {
  if @before_run.take() is some(before) and before != @book { @history.record(before) }
}

// A list has one of these, and passes on its keydown, keyup, change and blur.
pub helper key_run() {
  // A choice that's made now is only being passed through.
  var is_passing = false

  pub fn press(event: KeyEvent) {
    if event.key == "Enter" { return end() }

    // Space and Alt open the list, and what's picked there is meant.
    @is_passing = event.key != " " and not event.alt
  }

  pub fn release() { @is_passing = false }

  pub fn choose(make_change: pure fn(edit Book)) {
    change_in_run(make_change)
    if not @is_passing { end() }
  }

  pub fn end() {
    @is_passing = false
    end_run()
  }
}
