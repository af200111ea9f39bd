// Copying a day's clips to other days, and what came of it.
import ../rules/day_copy { copy_day }
import ../rules/week { Day }
import ./notice { Notice }
import ./saved

// `unlike` is the ticked days that still differ from the copied one, by locked clips of their own.
pub data Outcome { from: Day, ticked: List<Day>, is_changed: Bool, unlike: List<Day> }

var latest = Notice<Outcome>()

pub live outcome: Outcome? = @latest.current()

// Returns false if the change is refused.
pub fn confirm(from: Day, ticked: [Day]) -> Bool {
  copied = copy_day(saved.hall, from, ticked)
  if copied is some(hall) and not saved.change(it => it = copy hall) { return false }
  unlike = ticked.filter(day => saved.hall.locked.on(day) != saved.hall.locked.on(from))
  @latest.post(Outcome { from, ticked, is_changed: copied is not none, unlike })
  true
}
