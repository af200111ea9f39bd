// Searches for the groups and switch times that cover the clips in the fewest minutes.
//
// A day depends on the one before, but only by whether that left the timer on. So every choice of
// the days that leave it on is tried. Each group can then be set by itself, and what's left is to
// share out the days and the switch times, which is done a group at a time.
import ./choices { Choice, Choices }
import ./grouping { DaySet, day_sets, every_day, has_day, list_days }
import ./schedule { Heating }
import ./timer { Group, SwitchCount, Timer, most_switch_times }
import ./week { Day, WeekMinutes, week_minutes }

// Returns none if the timer has to be on all week.
pub fn search(clips: Heating, timer: Timer) -> List<Group>? {
  choices = Choices(clips, timer)
  floors = list_floors(choices, timer)
  var best: (Plan, DaySet)? = none
  for left_on in choices.nights {
    most_minutes = best?.0.minutes else (week_minutes - 1)
    plan = plan_week(choices, floors, timer, left_on, most_minutes) else continue
    if best is some((other, _)) and other.rank() <= plan.rank() { continue }
    best = (plan, left_on)
  }

  (plan, left_on) = try best
  plan.groups.map(choice => Group {
    days: list_days(choice.days),
    switches: choices.switches(choice, left_on),
  })
}

// Some groups, which may not have all of the week's days yet.
data Plan { groups: List<Choice>, switch_times: SwitchCount, minutes: WeekMinutes }

fn Plan.rank(self) -> (Int, Int, Int) { (@minutes, @switch_times, @groups.size) }

fn Plan.beats(self, other: Plan) -> Bool {
  if @switch_times > other.switch_times or @minutes > other.minutes { return false }
  if @switch_times < other.switch_times or @minutes < other.minutes { return true }
  if @groups.size != other.groups.size { return @groups.size < other.groups.size }
  @order() <= other.order()
}

// What's still a tie goes to the plan that puts the earlier days in the earlier groups, and then to
// the one whose earlier groups have fewer switch times.
fn Plan.order(self) -> (List<Int>, List<SwitchCount>) {
  places = Day.all.filter_map(day => @groups.find_where(group => has_day(group.days, day)))
  (places, @groups.map(group => group.switch_times))
}

// Finds the best plan in which just these days leave the timer on, unless it takes too many
// minutes.
fn plan_week(
  choices: Choices,
  floors: Floors,
  timer: Timer,
  left_on: DaySet,
  most_minutes: WeekMinutes,
) -> Plan? {
  var by_days = List.filled<List<Plan>?>(day_sets, none)
  by_days[0] = [Plan { groups: [], switch_times: 0, minutes: 0 }]
  for done in 0..every_day {
    plans = by_days[done].take() else continue
    for days in timer.blocks.next_groups(done) {
      for choice in choices.for_group(days, left_on) {
        for plan in plans {
          switch_times = plan.switch_times + choice.switch_times
          minutes = plan.minutes + choice.minutes
          if switch_times > timer.capacity { continue }
          if minutes + floors[done | days][timer.capacity - switch_times] > most_minutes {
            continue
          }

          keep(edit by_days[done | days], Plan {
            groups: plan.groups + [choice],
            switch_times,
            minutes,
          })
        }
      }
    }
  }

  (try by_days[every_day]).min_by(plan => plan.minutes)
}

// Keeps a plan, unless another for the same days does as well with no more switch times.
fn keep(edit plans: List<Plan>?, take plan: Plan) {
  var kept = plans.take() else []
  if not kept.any(other => other.beats(plan)) {
    kept.retain(other => not plan.beats(other))
    kept.push(plan)
  }

  plans = kept
}

// For the days that have a group, and the switch times that are left, the other days can't take
// fewer minutes than this. That rules most plans out at their first group.
type Floor = [WeekMinutes; most_switch_times + 1]
type Floors = List<Floor> where it.size == day_sets

const highest_floor: Floor = [week_minutes; most_switch_times + 1]

// Each group is allowed whichever nights suit it best, whether or not they suit the others.
fn list_floors(choices: Choices, timer: Timer) -> Floors {
  var own = List.filled(day_sets, highest_floor)
  for choice in choices.all() {
    own[choice.days][choice.switch_times] =
      min(own[choice.days][choice.switch_times], choice.minutes)
  }

  var floors = List.filled(day_sets, highest_floor)
  floors[every_day].fill(0)

  // Monday is in the first group, so only the odd sets are ever looked up.
  for done in reverse 1..every_day by 2 {
    for days in timer.blocks.next_groups(done) {
      for share, minutes in own[days] {
        if minutes == week_minutes { continue }
        for spare in share..=timer.capacity {
          floors[done][spare] =
            min(floors[done][spare], minutes + floors[done | days][spare - share])
        }
      }
    }
  }

  floors
}
