import widgets/tooltips
import ./plan/plan { PlanScreen }

view Page() {
  <header class="top">
    <h1><img src="/icon.svg" alt="" width="26" height="26"/>"Cash or Phone Balance"</h1>
  </header>
  <main><PlanScreen/></main>
  <tooltips.Tooltips delay={80ms}/>
}
