import widgets/dialog
import ../rules/hall { Room }
import ../state/saved

live bare_rooms = saved.hall.rooms.map(room => Room { ..room, warm_ups: [], bookings: [] })

// A form in a dialog, with what's wrong with it shown above its buttons.
pub view FormDialog(
  title: Str,
  problem: Text?,
  save_label: Str = "Save",
  can_save: Bool = true,
  children: view(),
  on.save,
  on.close,
) {
  var opened_with = @bare_rooms

  // A form knows its room by position, so it can't be saved once another tab changes the rooms.
  task close_if_stale {
    run while @bare_rooms != @opened_with

    on.close()
  }

  // This is the kind of dialog that a stray click beside it doesn't close.
  <dialog.AlertDialog role="dialog" aria-label={title} on.close={on.close()}>
    <form on.submit={on.save()}>
      <h2>{title}</h2>
      children()
      if problem is some(message) { <p class="alert danger" role="alert">{message}</p> }
      <footer>
        <button type="button" on.click={on.close()}>"Cancel"</button>
        <button class="primary" disabled={not can_save}>{save_label}</button>
      </footer>
    </form>
  </dialog.AlertDialog>
}
