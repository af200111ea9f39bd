// The old timer, and the programs that it can hold. The type Program keeps the page's first two
// rules.
import json { Json }
import ./grouping { Blocks, can_group, is_in_order }
import ./schedule { Heating, Schedule, Step, fits_in_a_day }
import ./week { Day, day_minutes }

pub const most_switch_times = 20

// Every timer can switch on and off once.
pub type Capacity = Int where 2 <= it <= most_switch_times

pub type SwitchCount = Int where 0 <= it <= most_switch_times

// `capacity` counts the on times and the off times, for all the groups together.
pub data Timer { capacity: Capacity, step: Step, blocks: Blocks }
pub Timer is Json

// A group has just one schedule, so there's no way for its days to differ.
pub data Group { days: List<Day>, schedule: Schedule }

// Each span takes an on time and an off time, however many days share it.
pub fn count_switch_times(groups: [Group]) -> Int {
  // The sum can't overflow, which `propose` relies on.
  prove every group in groups { group.schedule.spans.size <= day_minutes } by {
    fits_in_a_day(group.schedule)
  }

  2 * groups.sum(group => group.schedule.spans.size)
}

pub spec fn fits(timer: Timer, groups: [Group]) -> Bool {
  // The timer holds all the switch times.
  is_held = 2 * groups.sum(group => group.schedule.spans.size) <= timer.capacity

  // Each of them falls on one of its steps.
  is_on_steps = every group in groups {
    every span in group.schedule.spans {
      span.start % timer.step.minutes == 0 and span.end % timer.step.minutes == 0
    }
  }

  // Every day is in exactly one group.
  is_whole_week = groups.size <= 7
    and every day: Day { groups.count(group => group.days.has(day)) == 1 }

  // The timer can make each of the groups.
  is_allowed = every group in groups {
    is_in_order(group.days) and can_group(timer.blocks, group.days)
  }

  is_held and is_on_steps and is_whole_week and is_allowed
}

pub type Program { pub readonly timer: Timer, pub readonly groups: List<Group> }
  claim fits(@timer, @groups)

pub fn Program.new(timer: Timer, take groups: List<Group>) -> Program {
  proved require fits(timer, groups)

  Program { timer, groups }
}

pub fn Program.switch_times(self) -> Int {
  claim result == 2 * @groups.sum(group => group.schedule.spans.size) and result <= @timer.capacity

  count_switch_times(@groups)
}

// Where this day's group is in the list of groups.
pub fn Program.group_of(self, day: Day) -> Size {
  claim result < @groups.size and @groups[result].days.has(day)
  claim every at, group in @groups {
    if group.days.has(day) { at == result }
  }

  @groups.find_where(group => group.days.has(day)) else panic("a day has no group")
}

// What the timer does on each day of the week.
pub fn Program.heating(self) -> Heating {
  // Days in a group have identical settings.
  claim every group in @groups {
    every day in group.days { result.on(day) == group.schedule }
  }

  var heating = Heating {}
  for at, day in Day.all { heating.days[at] = @groups[@group_of(day)].schedule }

  heating
}
