// Takes heat off a card by its own switch times, as a caretaker would at the timer.
import ./schedule { Heating }
import ./switches { Switch }
import ./timer { Program }
import ./week { Span, day_minutes }

pub data Priced { program: Program, pence: Int }

// Drops ons, makes offs earlier and makes ons later, until no step of those saves a penny. `price`
// gives none for heating that isn't allowed.
pub fn shave(take card: Priced, price: fn(Heating) -> Int?) -> Priced {
  loop {
    before = card.pence

    // The heat after a booking does the least good, so it's the first to go.
    for is_on in [false, true] {
      for group in 0..card.program.groups.size {
        for switch in copy card.program.groups[group].switches {
          if switch.is_on == is_on { shave_at(edit card, group, switch, price) }
        }
      }
    }

    if card.pence == before { return card }
  }
}

fn shave_at(edit card: Priced, group: Size, switch: Switch, price: fn(Heating) -> Int?) {
  program = copy card.program
  switches = program.groups[group].switches
  if not switches.has(switch) { return }
  if switch.is_on {
    _ = try_switches(edit card, group, switches.filter(other => other != switch), price)
    if card.program != program { return }
  }

  // Doubling goes a long way in a few tries, and gets past steps that save less than a penny each.
  var minutes = program.timer.step.minutes
  while moved(switches, switch, minutes) is some(fewer) {
    if not try_switches(edit card, group, fewer, price) { return }
    minutes *= 2
  }
}

// Gives a group these switch times if that saves a penny. Returns whether they're allowed.
fn try_switches(
  edit card: Priced,
  group: Size,
  take switches: List<Switch>,
  price: fn(Heating) -> Int?,
) -> Bool {
  var groups = copy card.program.groups
  groups[group].switches = switches
  program = Program.checked(card.program.timer, groups) else panic("a shaved card doesn't fit")
  pence = price(program.heating()) else return false
  if pence < card.pence { card = Priced { program, pence } }
  true
}

// Makes an on later or an off earlier, unless that would take it out of its day. An off takes the
// place of the switches that it passes, and an on that reaches the next switch is dropped.
fn moved(switches: [Switch], switch: Switch, minutes: Int) -> List<Switch>? {
  minute = if switch.is_on { switch.minute + minutes } else { switch.minute - minutes }
  if minute < 0 or minute >= day_minutes { return none }
  earlier = switches.filter(other => other.minute < min(minute, switch.minute))
  later = switches.filter(other => other.minute > switch.minute)
  if later.any(other => other.minute <= minute) { return earlier + later }
  earlier + [Switch { ..switch, minute }] + later
}

// An off at 00:00, or an on at the day's last step, can only move by going to other days. This
// gives the heating that would be left for each, which the timer may have no way to give.
pub fn shave_midnights(program: Program) -> List<Heating> {
  heating = program.heating()
  last_step = Span { start: day_minutes - program.timer.step.minutes, end: day_minutes }
  var shaved = List<Heating>()
  for group in program.groups {
    for switch in group.switches {
      var lost = Heating {}
      for day in group.days {
        if not switch.is_on and switch.minute == 0 { lost.on(day.previous()).add(last_step) }
        if switch.is_on and switch.minute == last_step.start {
          if not heating.on(day).is_on(last_step.start - 1) { lost.on(day).add(last_step) }
        }
      }

      if heating.without(lost) != heating { shaved.push(heating.without(lost)) }
    }
  }

  shaved
}
