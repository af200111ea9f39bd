import widgets/dialog
import ../rules/example
import ../rules/hall { Hall }
import ../state/saved

// Replaces the whole hall, with an empty one or with the example.
pub view StartOver(on.start_empty) {
  var is_asking = false
  live is_example = saved.hall.rooms == example.village_hall.rooms

  fn start(hall: Hall) {
    saved.change(it => it = copy hall)
    @is_asking = false
  }

  if @is_example {
    <span class="muted wide-only">"This hall is an example."</span>
  }
  <button class="small" on.click={@is_asking = true}>
    if @is_example { "Start your own" } else { "Start over" }
  </button>
  if @is_asking {
    <dialog.Dialog aria-label="Start over" on.close={@is_asking = false}>
      <h2>"Start with your own hall"</h2>
      <ol>
        <li>"Under Rooms, describe each room and add a couple of warm-ups that you've watched."</li>
        <li>"Enter a usual week under Bookings, and what your timer holds under Timer."</li>
        <li>"Trim the clips on the Timeline, and print the timer card."</li>
      </ol>
      <p class="muted">
        "This replaces the hall that's here now. Undo brings it back until you leave the page."
      </p>
      <footer>
        <button class="ghost" on.click={@is_asking = false}>"Cancel"</button>
        <button on.click={start(example.village_hall)}>"Load the example"</button>
        <button
          class="primary"
          on.click={
            start(example.empty_hall())
            on.start_empty()
          }
        >
          "Start an empty hall"
        </button>
      </footer>
    </dialog.Dialog>
  }
}
