import ./helpers { span }
import ./switches { lines, run_day }
import ./week { Span }

fn schedule_of(spans: [Span]) -> Schedule {
  var schedule = Schedule()
  for span in spans { schedule.add(span) }
  schedule
}

// The ways for a group of four days, each with its hours in a week.
fn listed(need: [Str], began_on: DayCount, deadline_hour: Int) -> List<(Text, Int)> {
  demand = Demand(schedule_of(need.map(text => span(text))))
  demand.ways(4, began_on, 60 * deadline_hour, 6)
    .sorted_by(way => way.switch_times)
    .map(way => (lines(demand.switches(way)).join("; "), way.minutes / 60))
}

test "days that all begin off go off for the widest gaps" {
  expect listed(["06:00-07:00", "08:00-09:00", "15:00-16:00"], 0, 6) == [
    ("On 06:00, off 16:00", 40),
    ("On 06:00, off 09:00; On 15:00, off 16:00", 16),
    ("On 06:00, off 07:00; On 08:00, off 09:00; On 15:00, off 16:00", 12),
  ]
}

test "a day that begins on can be heated through a wide gap, since the others aren't" {
  // Only the day that begins on needs heat before 20:00.
  expect listed(["00:00-01:00", "10:00-11:00", "20:00-00:00"], 1, 20) == [
    ("On 20:00", 36),
    ("Off 11:00; On 20:00", 27),
    ("Off 01:00; On 10:00, off 11:00; On 20:00", 21),
  ]
}

test "a group that needs no heat only goes off at 00:00" {
  expect listed([], 1, 0) == [("Off 00:00", 0)]
}

test "a way's switches are as many, and heat for as long, as it says" (
  spans: List<Span>,
  began_on: DayCount,
) {
  need = schedule_of(spans.map(span => Span { ..span, end: min(span.end, span.start + 60) }))
  demand = Demand(need)
  for due in need.spans {
    for way in demand.ways(7, began_on, due.start, 20) {
      switches = demand.switches(way)
      (warm, cold) = (run_day(switches, true), run_day(switches, false))
      expect switches.size == way.switch_times <= 20
      expect way.minutes == began_on * warm.minutes() + (7 - began_on) * cold.minutes()
      expect need.spans.all(
        span => warm.covers(span) and (span.start < due.start or cold.covers(span))
      )
    }
  }
}
