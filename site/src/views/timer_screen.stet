// The timer's limits, how the week was squeezed into them, and the card to pin up beside it.
import icons { Icon }
import ../rules/grouping { Blocks }
import ../rules/outlook { cost_with, pounds_text }
import ../rules/schedule { Step }
import ../rules/timer { Capacity, most_switch_times }
import ../state/plan
import ../state/saved
import ./dial { Dial }
import ./savings { Savings }
import ./squeeze_chart { SqueezeChart }
import ./verdict { ColdList, Cost, OvernightNotes, SwitchTimes }

pub view TimerScreen(on.show_timeline) {
  <div class="timer-screen">
    <section class="panel padded limits">
      <h2>"Your timer"</h2>
      <Limits/>
      <CostByCapacity/>
    </section>
    <section class="panel padded squeeze"><SqueezeChart/></section>
    <section class="panel padded timer-card">
      <header>
        <h2>"Timer card"</h2>
        <SwitchTimes/>
        <button class="small" on.click={Window.print()}>
          <Icon name={icons.printer}/>"Print the card"
        </button>
      </header>
      <div class="dials">
        for at, group in plan.program.groups key at {
          <Dial group={group} heating={plan.by_timer.heating}/>
        }
      </div>
      <OvernightNotes/>
      <footer>
        <div>
          <Cost/>
          <p class="muted weather-note">
            "That's for {plan.hall.weather.night}° at night and {plan.hall.weather.day}° by day."
          </p>
          <Savings/>
        </div>
        <ColdList on.show={on.show_timeline()}/>
      </footer>
    </section>
  </div>
}

fn set_capacity(count: Int) {
  capacity = Capacity.of(count) else return
  saved.change(it => it.timer.capacity = capacity)
}

view Limits() {
  timer = plan.hall.timer

  <div class="fields">
    <label>
      "Switch times"
      <select value={Int(timer.capacity)} on.change={set_capacity(value)}>
        for count in 2..=most_switch_times { <option value={count}>"{count}"</option> }
      </select>
    </label>
    <label>
      "In steps of"
      <select value={timer.step} on.change={saved.change(it => it.timer.step = value)}>
        for step in Step.all { <option value={step.name}>{step.label}</option> }
      </select>
    </label>
    <label>
      "Days it can group"
      <select value={timer.blocks} on.change={saved.change(it => it.timer.blocks = value)}>
        for blocks in Blocks.all { <option value={blocks.name}>{blocks.label}</option> }
      </select>
    </label>
  </div>
  <p class="muted hint">
    "Count every on and every off that it can store, for all its groups together."
  </p>
}

view CostByCapacity() {
  live costs = List.filled_by(most_switch_times - 1, at => {
    capacity: Capacity = at + 2
    (capacity, cost_with(plan.hall, plan.clips, capacity))
  })

  live dearest = max(@costs.map(((_, pence)) => pence).max() else 0, 1)

  <h3>"A week's cost, by switch times"</h3>
  <div class="costs">
    for (capacity, pence) in @costs key capacity {
      <button
        class="plain"
        aria-label="{capacity} switch times, {pounds_text(pence)}"
        aria-pressed={capacity == plan.hall.timer.capacity}
        on.click={set_capacity(capacity)}
      >
        <small>"£{(pence + 50) / 100}"</small>
        <i style.height="{F64(pence) * 4.5 / F64(@dearest)}rem"></i>
        <b>"{capacity}"</b>
      </button>
    }
  </div>
}
