// Ctrl+Z and its like are the Undo and Redo buttons, except where they belong to some text.
import browser
import widgets/shortcuts { Command }
import ../state/saved
import ./events { closest }

type Step = back | forward

const commands = [
  Command { id: Step.back, label: "Undo", keys: "mod+z" },
  Command { id: Step.forward, label: "Redo", keys: "mod+shift+z" },
  Command { id: Step.forward, label: "Redo", keys: "mod+y" },
]

var listener = shortcuts.Listener()

// This is for the page's outermost element.
pub fn press(event: KeyEvent) {
  // An open cell may have a list in place of a text field.
  if event.in_text_field or document.query_selector("td select:focus, dialog[open]") is not none {
    return
  }

  match @listener.press(event, commands) {
    some(:back) => saved.step_back()
    some(:forward) => saved.step_forward()
    none => {}
  }
}

// A browser has one history for all fields, and would go on to change text that was typed earlier
// in another.
task keep_to_the_focused_field {
  document.on_beforeinput(event => {
    is_history = event.input_type is "historyUndo" | "historyRedo"
    if is_history and closest(event, ":is(input, textarea):focus") is none {
      event.prevent_default()
    }
  })
}
