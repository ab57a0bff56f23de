// The capital through a day. The drawing is as high at closing as at opening, because the two
// bands only ever trade with each other.
import ../rules/counter { Step }
import ../rules/replay { Plan }
import ../rules/tally { levels }
import ./geometry { Hours }

pub view Bands(steps: [Step], plan: Plan, hours: Hours) {
  live border = geometry.border(hours, plan.opening, levels(steps, plan))

  <svg viewBox="0 0 100 100" preserveAspectRatio="none" aria-hidden="true">
    <rect class="phone-band" width="100" height="100"/>
    <path class="cash-band" d="{@border}V100H0Z"/>
    <path class="border" d={@border}/>
  </svg>
}

// These go outside the drawing, since the till's line can run anywhere in it.
pub view BandNames() {
  <span class="name phone">"Phone balance"</span>
  <span class="name cash">"Cash"</span>
}
