// The groups of days that a timer can make.
import json { Json }
import ./week { Day }

// There's at least one day, and they're in the order of the week, with none repeated.
pub spec fn is_in_order(days: [Day]) -> Bool {
  1 <= days.size <= 7 and every later in 0..days.size {
    every earlier in 0..later { Int(days[earlier]) < Int(days[later]) }
  }
}

// Which days a timer lets you group together.
pub table Blocks | label: Str {
  any_days       | "Any days"
  days_in_a_row  | "Only days in a row"
  five_and_two   | "Weekdays, and the weekend"
}

pub Blocks is Json

// Whether this kind of timer can make these days a group. The claims go by this, and the search
// goes by `can_make`.
pub spec fn can_group(blocks: Blocks, days: [Day]) -> Bool {
  match blocks {
    :any_days => true

    // No day between two of them is left out.
    :days_in_a_row => every first in days {
      every last in days {
        every day: Day {
          if Int(first) < Int(day) < Int(last) { days.has(day) }
        }
      }
    }

    // The five weekdays stay together, and so do the two days of the weekend.
    :five_and_two => every day: Day {
      days.has(day) == days.has(if day is :saturday | :sunday { :sunday } else { :monday })
    }
  }
}

// Any timer can treat the whole week alike.
pub fn Blocks.can_make(self, days: [Day]) -> Bool {
  claim result == (is_in_order(days) and can_group(self, days))

  if days.is_empty() { return false }
  for at in 1..days.size {
    if Int(days[at - 1]) >= Int(days[at]) { return false }
  }

  match self {
    :any_days => true
    :days_in_a_row => is_run(days)
    :five_and_two => is_run(days) and is_block(days)
  }
}

fn is_run(days: [Day]) -> Bool {
  (first, last) = (days.first() else return false, days.last() else return false)
  Int(last) - Int(first) == days.size - 1
}

fn is_block(run: [Day]) -> Bool {
  (run.first(), run.last()) is (some(:monday), some(:friday | :sunday))
    | (some(:saturday), some(:sunday))
}

// Some days, with a bit for each. Monday's is the lowest.
pub type DaySet = Int where 0 <= it < day_sets
pub const day_sets = 128
pub const every_day = day_sets - 1

pub fn has_day(days: DaySet, day: Day) -> Bool { (days >> Int(day)) % 2 == 1 }

pub fn list_days(days: DaySet) -> List<Day> { Day.all.filter(day => has_day(days, day)) }

pub fn days_after(days: DaySet) -> DaySet { days * 2 % day_sets + days / 64 }

pub fn days_before(days: DaySet) -> DaySet { days / 2 + days % 2 * 64 }

// The groups that this kind of timer can make.
pub fn Blocks.groups(self) -> [DaySet] { groups_by_blocks[Int(self)] }

// Those that the week's first day outside `done` could be in, with no day that's in `done`.
pub fn Blocks.next_groups(self, done: DaySet) -> [DaySet] { next_by_blocks[Int(self)][done] }

const groups_by_blocks: List<List<DaySet>> = Blocks.all.map(blocks => {
  List
    .filled_by(every_day, at => DaySet(every_day - at))
    .filter(days => blocks.can_make(list_days(days)))
})

const next_by_blocks: List<List<List<DaySet>>> = groups_by_blocks.map(groups => {
  List.filled_by(day_sets, done => {
    groups.filter(days => (days & done) == 0 and days.trailing_zeros() == (~done).trailing_zeros())
  })
})

// Names some days as a person would, such as "Mon–Wed, Sat".
pub fn label(days: [Day]) -> Text {
  if days.size == Day.all.size { return "Every day" }
  var runs = List<List<Day>>()
  for day in days {
    if edit runs.last() is some(run) and run.last() == day.previous() {
      run.push(day)
    } else {
      runs.push([day])
    }
  }

  runs.map(run => run_label(run)).join(", ")
}

fn run_label(run: [Day]) -> Text {
  if run.size < 3 { return run.map(day => day.short).join(", ") }
  "{run[0].short}–{run[run.size - 1].short}"
}
