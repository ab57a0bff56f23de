import widgets/tabs
import widgets/tooltips
import ./card/card { CardScreen }
import ./plan/plan { PlanScreen }
import ./state/screen { Screen }

view Page() {
  <header class="top">
    <h1><img src="/icon.svg" alt="" width="26" height="26"/>"Cash or Phone Balance"</h1>
    <tabs.Tabs
      id="screens"
      aria-label="Screens"
      items={Screen.all}
      selected={screen.current}
      on.select={screen.show(value)}
    >
      view label(item) { "{item.label}" }
    </tabs.Tabs>
  </header>
  <main>
    <tabs.Panel id="screens">
      match screen.current {
        :plan => <PlanScreen/>
        :card => <CardScreen/>
      }
    </tabs.Panel>
  </main>
  <tooltips.Tooltips delay={80ms}/>
}
