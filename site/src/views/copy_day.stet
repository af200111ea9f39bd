// Asks which days to copy the shown one to, and says what came of it.
import icons { Icon }
import ../rules/week { Day }
import ../state/copying
import ../state/playhead
import ../state/saved
import ./form_dialog { FormDialog }

pub view CopyDay() {
  var is_asking = false

  fn ask() {
    playhead.pause()
    @is_asking = true
  }

  // After printing, the dialog no longer knows where the focus came from.
  fn close() {
    @is_asking = false
    Window.focus("copy-day")
  }

  <button class="small" id="copy-day" on.click={ask()}>
    <Icon name={icons.copy_icon}/>"Copy day"
  </button>
  if @is_asking {
    <CopyForm from={playhead.day} on.close={close()}/>
  }
}

view CopyForm(from: Day, on.close) {
  var is_ticked = Day.all.map(_ => false)
  var problem: Text? = none
  var is_printing = false
  live ticked = Day.all.filter(day => day != from and @is_ticked[Int(day)])

  // An open dialog would be printed in place of the page, so it steps aside and keeps its ticks.
  task avoid_print {
    loop {
      await Window.wait_for(["beforeprint"])
      @is_printing = true
      await Window.wait_for(["afterprint"])
      @is_printing = false
    }
  }

  fn confirm() {
    if copying.confirm(from, @ticked) { on.close() } else { @problem = saved.refusal }
  }

  if @is_printing { return }
  <FormDialog
    title="Copy {from.label}'s clips"
    problem={@problem}
    save_label="Copy"
    can_save={not @ticked.is_empty()}
    on.save={confirm()}
    on.close={on.close()}
  >
    <p class="muted">
      if saved.clips.on(from).spans.is_empty() {
        "{from.label} has no clips, so this clears each day that you tick."
      } else {
        "Each day that you tick gets these clips in place of its own."
      }
      " Locked clips always stay."
    </p>
    <fieldset>
      <legend>"Copy to"</legend>
      <div class="days">
        for at, day in Day.all key day {
          if day == from { continue }
          <label><input type="checkbox" checked={edit @is_ticked[at]}/>{day.short}</label>
        }
      </div>
      <button type="button" class="small" on.click={@is_ticked.fill(true)}>"Tick all six"</button>
    </fieldset>
  </FormDialog>
}

pub view CopyStatus() {
  <div class="copied" role="status">
    if copying.outcome is some(outcome) { <p>{describe(outcome)}</p> }
  </div>
}

fn describe(outcome: copying.Outcome) -> Text {
  route = "{outcome.from.label} to {name_days(outcome.ticked)}"
  done = if outcome.is_changed { "Copied {route}." } else { "Copying {route} changes nothing." }
  if outcome.unlike.is_empty() { return done }
  "{done} The locked clips on {name_days(outcome.unlike)} were kept."
}

fn name_days(days: [Day]) -> Text { days.map(day => day.short).join(", ") }
