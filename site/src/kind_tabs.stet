import widgets/tabs
import ./state/chosen
import ./state/saved
import ./state/trial

// Its panel is `<tabs.Panel id="kinds">`.
pub view KindTabs() {
  <tabs.Tabs
    id="kinds"
    class="pills"
    aria-label="Kinds of day"
    items={saved.book.kinds.map(kind => kind.id)}
    selected={chosen.kind.id}
    on.select={trial.choose_kind(value)}
  >
    view label(id) {
      {saved.book.kinds.first_where(kind => kind.id == id)?.name else ""}
    }
  </tabs.Tabs>
}
