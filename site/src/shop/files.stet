// Moves a whole shop in and out of this browser, for a supervisor who has several agents.
import browser
import icons { Icon }
import json
import uploads
import widgets/dialog
import widgets/toasts
import ../rules/book { Book }
import ../state/saved
import ../state/trial

fn replace_shop(question: Str, replacement: Book) {
  // The untouched example is no loss, so there's no need to ask.
  if not saved.is_untouched_example {
    detail =
      "It takes the place of {saved.book.shop}. Save that to a file first if you want to keep it."
    if not await dialog.confirm(question, detail: detail, accept: "Replace", is_destructive: true) {
      return
    }
  }

  saved.change(it => it = copy replacement)
  trial.start_over()
  toasts.show("Now planning for {replacement.shop}.", kind: :success)
}

action open_file(file: File) {
  skip if running

  match book.read(await Files.read_text(file) else "") {
    some(found) => await replace_shop("Open {found.shop}?", found)
    none => toasts.show("That file isn't a shop that was saved from this page.", kind: :error)
  }
}

fn save_file() {
  Files.download(File([json.encode(saved.book)], "{saved.book.shop}.json"))
}

pub view ShopFiles() {
  <section class="panel">
    <h2>"Other agents"</h2>
    <p class="hint">
      "This browser keeps one shop, and sends it nowhere. Save a file for each agent that you supervise."
    </p>
    <div class="pair">
      <button on.click={save_file()}><Icon name={icons.download}/>"Save to a file"</button>
      <uploads.FileButton
        accept=".json"
        multiple={false}
        on.files={for file in value { open_file(file) }}
      >
        <Icon name={icons.folder_open}/>"Open a file"
      </uploads.FileButton>
      <button on.click={await replace_shop("Start a blank shop?", saved.book.blanked())}>
        "Start a blank shop"
      </button>
      <button
        disabled={saved.is_untouched_example}
        on.click={await replace_shop("Load the example?", saved.example_shop)}
      >
        "Load the example"
      </button>
    </div>
  </section>
}
