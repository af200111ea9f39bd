// The old timer, and the programs that it can hold. The type Program keeps the page's first two
// rules.
import json { Json }
import ./grouping { Blocks, can_group, is_in_order }
import ./schedule { Heating, Step }
import ./switches { Switch, are_in_order, leave_on, run_day }
import ./week { Day, day_minutes }

pub const most_switch_times = 20

// Every timer can switch on and off once.
pub type Capacity = Int where 2 <= it <= most_switch_times

pub type SwitchCount = Int where 0 <= it <= most_switch_times

// `capacity` counts the on times and the off times, for all the groups together.
pub data Timer { capacity: Capacity, step: Step, blocks: Blocks }
pub Timer is Json

// A group has just one list of switch times, so there's no way for its days' settings to differ.
pub data Group { days: List<Day>, switches: List<Switch> }

pub spec fn fits(timer: Timer, groups: [Group]) -> Bool {
  // The timer holds all the switch times. Each counts once, however many days share it.
  is_held = groups.sum(group => group.switches.size) <= timer.capacity

  // Each of them falls on one of its steps, before 24:00.
  is_on_steps = every group in groups {
    are_in_order(group.switches) and every switch in group.switches {
      switch.minute % timer.step.minutes == 0 and switch.minute < 24 * 60
    }
  }

  // Every day is in exactly one group.
  is_whole_week = groups.size <= 7
    and every day: Day { groups.count(group => group.days.has(day)) == 1 }

  // The timer can make each of the groups.
  is_allowed = every group in groups {
    is_in_order(group.days) and can_group(timer.blocks, group.days)
  }

  is_held and is_on_steps and is_whole_week and is_allowed
}

pub type Program { pub readonly timer: Timer, pub readonly groups: List<Group> }
  claim fits(@timer, @groups)

pub fn Program.new(timer: Timer, take groups: List<Group>) -> Program {
  proved require fits(timer, groups)

  Program { timer, groups }
}

// Returns none if the timer can't be set this way.
pub fn Program.checked(timer: Timer, take groups: List<Group>) -> Program? {
  claim (result is not none) == fits(timer, groups)
  claim if result is some(program) { program.timer == timer and program.groups == groups }

  if groups.size > 7 or not groups.all(group => can_set(timer, group)) { return none }
  if groups.sum(group => group.switches.size) > timer.capacity { return none }
  if not Day.all.all(day => groups.count(group => group.days.has(day)) == 1) { return none }
  Program { timer, groups }
}

fn can_set(timer: Timer, group: Group) -> Bool {
  if group.switches.size > timer.capacity or not timer.blocks.can_make(group.days) { return false }
  for at, switch in group.switches {
    if switch.minute % timer.step.minutes != 0 { return false }
    if at > 0 and group.switches[at - 1].minute >= switch.minute { return false }
  }

  true
}

pub fn Program.switch_times(self) -> Int {
  claim result == @groups.sum(group => group.switches.size) and result <= @timer.capacity

  @groups.sum(group => group.switches.size)
}

// Where this day's group is in the list of groups.
pub fn Program.group_of(self, day: Day) -> Size {
  claim result < @groups.size and @groups[result].days.has(day)
  claim every at, group in @groups {
    if group.days.has(day) { at == result }
  }

  @groups.find_where(group => group.days.has(day)) else panic("a day has no group")
}

fn Program.switches_on(self, day: Day) -> [Switch] {
  claim are_in_order(result)
  claim every group in @groups {
    if group.days.has(day) { result == group.switches }
  }

  @groups[@group_of(day)].switches
}

// Whether the timer is still on as this day ends, by its last switch or by an earlier day's.
fn Program.ends_on(self, day: Day) -> Bool {
  var earlier = day
  for _ in 0..7 {
    if @switches_on(earlier).last() is some(switch) { return switch.is_on }
    earlier = earlier.previous()
  }

  false
}

// This is what a timer with these settings does, week after week.
pub spec fn obeys(heating: Heating, groups: [Group]) -> Bool {
  // Each day begins as the one before it ended, and then goes by its group's switch times.
  is_switched = every group in groups {
    every day in group.days {
      began_on = heating.on(day.previous()).is_on(day_minutes - 1)
      every minute in 0..day_minutes {
        heating.on(day).is_on(minute) == leave_on(group.switches, began_on, minute)
      }
    }
  }

  // A timer with no switch times at all is off.
  is_unset = every group in groups { group.switches.is_empty() }
  is_switched
    and (not is_unset or every day: Day {
      every minute in 0..day_minutes { not heating.on(day).is_on(minute) }
    })
}

// What the timer does on each day of the week.
pub fn Program.heating(self) -> Heating {
  claim obeys(result, @groups)

  var heating = Heating {}
  for at, day in Day.all {
    invariant every done: Day {
      if Int(done) < at {
        heating.on(done) == run_day(@switches_on(done), @ends_on(done.previous()))
      }
    }

    heating.days[at] = run_day(@switches_on(day), @ends_on(day.previous()))
  }

  prove every day: Day {
    @ends_on(day) == (@switches_on(day).last()?.is_on else @ends_on(day.previous()))
  }

  prove every day: Day { heating.on(day).is_on(day_minutes - 1) == @ends_on(day) }
  heating
}
