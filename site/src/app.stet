import icons { Icon }
import widgets/dialog
import widgets/tabs
import widgets/toasts
import widgets/tooltips
import ./card/card { CardScreen }
import ./days/days { DaysScreen }
import ./input/presses { SteadyControls }
import ./input/undo_keys
import ./plan/plan { PlanScreen }
import ./shop/shop { ShopScreen }
import ./state/saved
import ./state/screen { Screen }
import ./week/week { WeekScreen }

view Page() {
  <div role="presentation" on.keydown={undo_keys.press(event)}>
    <Top/>
    <CurrentScreen/>
    <SteadyControls/>
    <dialog.ConfirmDialog/>
    <toasts.ToastList/>
    <tooltips.Tooltips delay={80ms}/>
  </div>
}

view Top() {
  <header class="top">
    <h1><img src="/icon.svg" alt="" width="26" height="26"/>"Cash or Phone Balance"</h1>
    <tabs.Tabs
      id="screens"
      aria-label="Screens"
      items={Screen.all}
      selected={screen.current}
      on.select={screen.show(value)}
    >
      view label(item) { "{item.label}" }
    </tabs.Tabs>
    <div class="history">
      <button
        class="ghost icon"
        aria-label="Undo"
        data-tip="Undo"
        disabled={not saved.can_undo}
        on.click={saved.step_back()}
      >
        <Icon name={icons.undo_2}/>
      </button>
      <button
        class="ghost icon"
        aria-label="Redo"
        data-tip="Redo"
        disabled={not saved.can_redo}
        on.click={saved.step_forward()}
      >
        <Icon name={icons.redo_2}/>
      </button>
    </div>
  </header>
}

view CurrentScreen() {
  <main>
    if saved.is_unreadable {
      <p class="alert warning" role="alert">
        "The shop that this browser had saved couldn't be read, so this is the example."
      </p>
    }
    <tabs.Panel id="screens">
      match screen.current {
        :plan => <PlanScreen/>
        :days => <DaysScreen/>
        :shop => <ShopScreen/>
        :card => <CardScreen/>
        :week => <WeekScreen/>
      }
    </tabs.Panel>
  </main>
}
