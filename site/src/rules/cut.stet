// Cuts the waste from a hall's clips. `find_savings` does the work, and nothing that's claimed here
// relies on it, since its answer is checked against the card that the page would then show.
import ./draft { clips_of }
import ./hall { Hall }
import ./proposal { Proposal }
import ./safeguards { chills_nobody, does_no_harm, is_safe, warm_stays_warm }
import ./savings { find_savings }

// The hall with its new clips, and what its card cost before and after.
pub data Cut { hall: Hall, pence_before: Int, pence_after: Int }

// Returns none if there's nothing to cut.
pub fn cut_waste(hall: Hall) -> Cut? {
  spec was = Proposal(hall, clips_of(hall)).by_timer

  // Only the clips change, and the locked ones don't.
  claim if result is some(cut) {
    cut.hall.clips is not none and cut.hall == Hall { ..hall, clips: cut.hall.clips }
  }

  claim if result is some(cut) {
    now = Proposal(cut.hall, clips_of(cut.hall)).by_timer
    does_no_harm(hall, was, now)
      and now.pence < was.pence
      and (cut.pence_before, cut.pence_after) == (was.pence, now.pence)
  }

  // A cut never adds a booking to the cold list.
  claim if result is some(cut) {
    chills_nobody(was, Proposal(cut.hall, clips_of(cut.hall)).by_timer)
  }

  before = Proposal(hall, clips_of(hall))
  changed = Hall { ..hall, clips: try find_savings(before) }
  after = Proposal(changed, clips_of(changed))
  (pence_before, pence_after) = (before.by_timer.pence, after.by_timer.pence)
  if pence_after >= pence_before or not is_safe(hall, before.by_timer, after.by_timer) {
    panic("a cut would have broken its rules")
  }

  proof warm_stays_warm(hall, before.by_timer, after.by_timer)
  Cut { hall: changed, pence_before, pence_after }
}
