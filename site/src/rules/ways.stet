// The best ways to set one group, once it's known which of its days begin with the timer on.
//
// After the group's first switch its days are all alike, so it's best to go off for the widest
// gaps. Before that switch only the days that began on are heated, which is cheaper. So each gap
// that could be the first is tried.
import ./schedule { Schedule }
import ./switches { Switch, SwitchTime }
import ./timer { Capacity, SwitchCount }
import ./week { Minute, WeekMinutes, day_minutes }

pub type DayCount = Int where 0 <= it <= 7

// A time for which the timer is off. If it has no length, it stands for just its on.
data Gap { off: SwitchTime, on: SwitchTime }

// The heat that a group's days need between them, which runs from 00:00 to `end` but for the gaps.
// If it ends at 24:00, the group leaves the timer on.
pub type Demand { widest_first: List<Gap>, pub readonly end: Minute }
  claim every gap in @widest_first { gap.off < gap.on <= @end }
  claim every from in 0..=@end { minutes_off(@widest_first, from) <= @end - from }

// How long the gaps are that begin after this minute.
spec fn minutes_off(gaps: [Gap], from: Int) -> Int {
  gaps.sum(gap => if gap.off > from { gap.on - gap.off } else { 0 })
}

pub fn Demand.new(need: Schedule) -> Demand {
  var gaps = List<Gap>(), end: Minute = 0
  for at, span in need.spans {
    invariant end == (if at == 0 { 0 } else { need.spans[at - 1].end })

    if end < span.start { gaps.push(Gap { off: end, on: span.start }) }
    end = span.end
  }

  Demand { widest_first: gaps.sorted_by(gap => (gap.off - gap.on, -gap.off)), end }
}

// The timer goes off for the first gap, and then for as many of the widest after it as it can.
pub type Way {
  first: Gap,
  pub readonly switch_times: SwitchCount,
  pub readonly minutes: WeekMinutes,
}

// Lists the way with the fewest minutes for each number of switch times that saves any. The days
// that begin off need the timer to be on by `deadline`.
pub fn Demand.ways(
  self,
  days: DayCount,
  began_on: DayCount,
  deadline: SwitchTime,
  capacity: Capacity,
) -> List<Way> {
  var best = List<Way>()
  latest = min(deadline, @end)
  @try_first(Gap { off: latest, on: latest }, days, began_on, capacity, edit best)
  for gap in @widest_first {
    if gap.on <= latest { @try_first(gap, days, began_on, capacity, edit best) }
  }

  best
}

fn Demand.try_first(
  self,
  first: Gap,
  days: DayCount,
  began_on: DayCount,
  capacity: Capacity,
  edit best: List<Way>,
) {
  proved require first.off <= first.on <= @end

  var switch_times = 0, heated = @end - first.on
  if first.off < first.on { switch_times += 1 }
  if first.on < @end { switch_times += 1 }
  if @end < day_minutes { switch_times += 1 }
  if switch_times > capacity { return }
  keep(edit best, Way { first, switch_times, minutes: began_on * first.off + days * heated })
  for at, gap in @widest_first {
    invariant heated == @end - first.on - minutes_off(@widest_first[..at], first.on)

    prove minutes_off(@widest_first[..at + 1], first.on) <= minutes_off(@widest_first, first.on)
    if switch_times + 2 > capacity { return }
    if gap.off <= first.on { continue }
    switch_times += 2
    heated -= gap.on - gap.off
    keep(edit best, Way { first, switch_times, minutes: began_on * first.off + days * heated })
  }
}

fn keep(edit best: List<Way>, way: Way) {
  if best.any(other => other.switch_times <= way.switch_times and other.minutes <= way.minutes) {
    return
  }

  best.retain(other => other.switch_times < way.switch_times or other.minutes < way.minutes)
  best.push(way)
}

// The switch times of one of this demand's ways, in the order of the day.
pub fn Demand.switches(self, way: Way) -> List<Switch> {
  var switches = List<Switch>()
  if way.first.off < way.first.on {
    switches.push(Switch { minute: way.first.off, is_on: false })
  }

  if way.first.on < @end { switches.push(Switch { minute: way.first.on, is_on: true }) }
  if @end < day_minutes { switches.push(Switch { minute: @end, is_on: false }) }
  for gap in @widest_first {
    if gap.off > way.first.on and switches.size < way.switch_times {
      switches.extend([
        Switch { minute: gap.off, is_on: false },
        Switch { minute: gap.on, is_on: true },
      ])
    }
  }

  switches.sorted_by(switch => switch.minute)
}
