// The ways to sort the week's days into groups.
import json { Json }
import ./week { Day }

pub type Grouping { pub readonly groups: List<List<Day>> }
  // Every day is in exactly one group.
  claim every day: Day { @groups.count(days => days.has(day)) == 1 }

fn Grouping.checked(take groups: List<List<Day>>) -> Grouping {
  is_partition = Day.all.all(day => groups.count(days => days.has(day)) == 1)
  if not is_partition { panic("a day was lost or repeated") }
  Grouping { groups }
}

// Which days a timer lets you group together.
pub table Blocks | label: Str {
  any_days       | "Any days"
  days_in_a_row  | "Only days in a row"
  five_and_two   | "Weekdays, and the weekend"
}

pub Blocks is Json

pub fn whole_week() -> Grouping {
  Grouping { groups: [[:monday, :tuesday, :wednesday, :thursday, :friday, :saturday, :sunday]] }
}

// There are 877 of these, which is few enough to try them all.
pub const all: List<Grouping> = list_all()

// Each day in turn either joins one of the groups so far, or starts its own.
fn list_all() -> List<Grouping> {
  var so_far: List<List<List<Day>>> = [[]]
  for day in Day.all {
    so_far =
      so_far.flat_map(groups => List.filled_by(groups.size + 1, at => joined(groups, at, day)))
  }

  so_far.map(groups => Grouping.checked(groups))
}

fn joined(take groups: List<List<Day>>, at: Int, day: Day) -> List<List<Day>> {
  if at == groups.size { groups.push([day]) } else { groups[at].push(day) }
  groups
}

// Any timer can treat the whole week alike.
pub fn Blocks.allows(self, groups: [List<Day>]) -> Bool {
  match self {
    :any_days => true
    :days_in_a_row => groups.all(days => is_run(days))
    :five_and_two => groups.all(days => is_run(days) and is_block(days))
  }
}

fn is_run(days: [Day]) -> Bool {
  (first, last) = (days.first() else return false, days.last() else return false)
  Int(last) - Int(first) == days.size - 1
}

fn is_block(run: [Day]) -> Bool {
  (run.first(), run.last()) is (some(:monday), some(:friday | :sunday))
    | (some(:saturday), some(:sunday))
}

// Names some days as a person would, such as "Mon–Wed, Sat".
pub fn label(days: [Day]) -> Text {
  if days.size == Day.all.size { return "Every day" }
  var runs = List<List<Day>>()
  for day in days {
    if edit runs.last() is some(run) and run.last() == day.previous() {
      run.push(day)
    } else {
      runs.push([day])
    }
  }

  runs.map(run => run_label(run)).join(", ")
}

fn run_label(run: [Day]) -> Text {
  if run.size < 3 { return run.map(day => day.short).join(", ") }
  "{run[0].short}–{run[run.size - 1].short}"
}
