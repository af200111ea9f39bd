// Every way to set each group that's worth trying, for each choice of the days that leave the timer
// on.
import ./grouping { DaySet, day_sets, days_after, days_before, every_day }
import ./schedule { Heating, Schedule, Step }
import ./switches { Switch, SwitchTime }
import ./timer { SwitchCount, Timer }
import ./ways { Demand, Way }
import ./week { Span, WeekMinutes, day_minutes }

// What some days need between them, on the timer's steps.
data Need { start: SwitchTime?, to_go_off: Demand, to_stay_on: Demand }

// There's one for each set of days.
type Needs = List<Need> where it.size == day_sets

fn last_step(step: Step) -> SwitchTime { day_minutes - step.minutes }

fn list_needs(clips: Heating, step: Step) -> Needs {
  var overlaid: List<Schedule> = [Schedule()]
  for own in clips.days {
    for earlier in 0..overlaid.size {
      var both = copy overlaid[earlier]
      for clip in own.spans { both.add(step.widen(clip)) }
      overlaid.push(both)
    }
  }

  overlaid.map(need => {
    // The latest that the timer can come on for the night is the day's last step.
    var overnight = copy need
    overnight.add(Span { start: last_step(step), end: day_minutes })
    Need {
      start: need.spans.first()?.start,
      to_go_off: Demand(need),
      to_stay_on: Demand(overnight),
    }
  })
}

fn Need.demand(self, stays_on: Bool) -> read Demand {
  if stays_on { @to_stay_on } else { @to_go_off }
}

// A group, and the way that it's set, which is none if it has nothing to set.
pub data Choice { days: DaySet, way: Way?, switch_times: SwitchCount, minutes: WeekMinutes }

// The ways to set a group, of whose days some begin with the timer on, and some leave it on.
fn list_choices(
  needs: Needs,
  timer: Timer,
  days: DaySet,
  began_on: DaySet,
  left_on: DaySet,
) -> List<Choice> {
  var choices = List<Choice>()
  due = needs[days & ~began_on].start
  if left_on == began_on and due is none {
    choices.push(Choice {
      days,
      way: none,
      switch_times: 0,
      minutes: began_on.count_ones() * day_minutes,
    })
  }

  // With any switch at all, the group's days end alike.
  if left_on != 0 and left_on != days { return choices }
  demand = needs[days].demand(left_on != 0)
  deadline = due else last_step(timer.step)
  for way in demand.ways(days.count_ones(), began_on.count_ones(), deadline, timer.capacity) {
    choices.push(Choice { days, way, switch_times: way.switch_times, minutes: way.minutes })
  }

  choices
}

// `nights` has each set of days that could be the ones that leave the timer on.
pub type Choices { needs: Needs, pub readonly nights: List<DaySet>, by_key: List<List<Choice>?> }
  where by_key.size == day_sets * day_sets

// A group's choices depend only on how its own days, and those before them, leave the timer.
fn key(days: DaySet, left_on: DaySet) -> Size {
  days * day_sets + (left_on & (days | days_before(days)))
}

pub fn Choices.new(clips: Heating, timer: Timer) -> Choices {
  needs = list_needs(clips, timer.step)

  // There's no off at 24:00, so a day whose need runs until then has to leave the timer on.
  nights = List
    .filled_by(day_sets, left_on => DaySet(left_on))
    .filter(left_on => needs[every_day - left_on].to_go_off.end < day_minutes)

  var by_key = List.filled<List<Choice>?>(day_sets * day_sets, none)
  for days in timer.blocks.groups() {
    for left_on in nights {
      if by_key[key(days, left_on)] is not none { continue }
      by_key[key(days, left_on)] =
        list_choices(needs, timer, days, days_after(left_on) & days, left_on & days)
    }
  }

  Choices { needs, nights, by_key }
}

// The choices for a group, if just these days of the week leave the timer on.
pub fn Choices.for_group(self, days: DaySet, left_on: DaySet) -> [Choice] {
  @by_key[key(days, left_on)] else []
}

pub fn Choices.switches(self, choice: Choice, left_on: DaySet) -> List<Switch> {
  way = choice.way else return []
  @needs[choice.days].demand((choice.days & left_on) != 0).switches(way)
}

pub fn Choices.all(self) -> List<Choice> {
  var all = List<Choice>()
  for entry in @by_key {
    if entry is some(choices) { all.extend(choices) }
  }

  all
}
