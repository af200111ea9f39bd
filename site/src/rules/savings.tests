// Judges the cut on drawn halls by README.md's rules, with none of the search's own code.
import random
import ./cut { cut_waste }
import ./draft { clips_of }
import ./fuel { Fuel }
import ./hall { Booking, InHand, Weather }
import ./helpers { hall_with, heating_of, run_timer, varied_hall }
import ./outlook { look_ahead }
import ./timer { Program }

// The clips follow the bookings, or were drafted for other weather, or have nothing to do with
// them. Some stray clips run to or from midnight, and some are locked.
fn wasteful_hall(seed: Int) -> Hall {
  var rng = random.new(seed + 1000)
  var hall = Hall { ..varied_hall(seed), in_hand: InHand.all[rng.below(4)] }
  night = rng.below(20) - 10
  var clips = Heating {}
  if seed % 4 != 1 {
    clips = draft(Hall { ..hall, weather: Weather { night, day: night + 4 } })
  }

  for _ in 0..rng.below(9) {
    (day, start) = (Day.all[rng.below(7)], max(5 * rng.below(320) - 160, 0))
    stray = Span { start, end: min(start + 5 + 5 * rng.below(150), 1440) }
    if rng.below(5) == 0 { hall.locked.on(day).add(stray) } else { clips.on(day).add(stray) }
  }

  if seed % 4 != 0 { hall.clips = clips }
  hall
}

fn keeps_the_rules(hall: Hall, before: Outlook, after: Outlook) -> Bool {
  for day in Day.all {
    for minute in 0..1440 by 5 {
      if hall.locked.on(day).is_on(minute) and not after.heating.on(day).is_on(minute) {
        return false
      }
    }
  }

  in_hand = [0, 5, 10, 20][Int(hall.in_hand)]
  for at, room in hall.rooms {
    for booking in room.bookings {
      for minute in booking.span.start..=booking.span.end by 5 {
        tick = (Int(booking.day) * 1440 + minute) / 5
        (was, air) = (before.forecasts[at].air[tick], after.forecasts[at].air[tick])
        if air < was and air.units < booking.wanted.units + in_hand { return false }
        was_on = minute < booking.span.end and before.heating.on(booking.day).is_on(minute)
        if was_on and not after.heating.on(booking.day).is_on(minute) { return false }
      }
    }
  }

  true
}

// What a timer would do with one of the card's ons dropped or a step later, or an off a step
// earlier. A switch that would leave its day is left to `shave_midnights` and its own tests.
fn one_change_to(program: Program) -> List<Heating> {
  var changed = List<Heating>()
  step = program.timer.step.minutes
  for group in program.groups {
    for switch in group.switches {
      places: List<Int?> = if switch.is_on {
        [none, switch.minute + step]
      } else {
        [switch.minute - step]
      }

      for place in places {
        if place is some(minute) and not (0 <= minute < 1440) { continue }
        var set = List<(Day, Int, Bool)>()
        for other in program.groups {
          for kept in other.switches {
            minute =
              (if other == group and kept == switch { place } else { kept.minute }) else continue

            for day in other.days { set.push((day, minute, kept.is_on)) }
          }
        }

        // Where an on and an off meet, the off has the last word.
        changed.push(run_timer(set.sorted_by(it => not it.2)))
      }
    }
  }

  changed
}

// The cards for the clips with one deleted that meets no booking, and for a fresh draft.
fn other_cards(now: Proposal) -> List<Heating> {
  var cards = [propose(draft(now.hall), now.hall.timer).heating()].map(it => it)
  bookings = now.hall.rooms.flat_map(room => copy room.bookings)
  unlocked = now.clips.without(now.hall.locked)
  for day in Day.all {
    for clip in unlocked.on(day).spans {
      is_met = bookings.any(booking => {
        booking.day == day and max(booking.span.start, clip.start) < min(booking.span.end, clip.end)
      })

      if is_met { continue }
      var fewer = copy unlocked
      fewer.on(day).remove(clip)
      cards.push(Proposal(now.hall, fewer).by_timer.heating)
    }
  }

  cards
}

fn expect_a_good_cut(hall: Hall) {
  before = Proposal(hall, clips_of(hall))
  changed = cut_waste(hall)?.hall else hall
  after = Proposal(changed, clips_of(changed))
  expect keeps_the_rules(hall, before.by_timer, after.by_timer) and changed.locked == hall.locked
  expect changed == hall or after.by_timer.pence < before.by_timer.pence
  expect cut_waste(changed) is none

  for heating in one_change_to(after.program) + other_cards(after) {
    other = look_ahead(hall, heating)
    expect other.pence >= after.by_timer.pence or not keeps_the_rules(hall, before.by_timer, other)
  }

  // A booking keeps the clips that it had.
  lost = before.clips.without(after.clips)
  for day in Day.all {
    expect not lost.on(day).spans.any(span => hall.is_booked(day, span))
  }

  // The clips are trimmed from the caretaker's or from the draft, unless those give another card.
  sources = [copy before.clips, draft(hall)]
  if sources.all(source => after.clips.without(source).minutes() > 0) {
    for source in sources {
      trimmed = source.within(after.by_timer.heating)
      expect propose(trimmed, hall.timer).heating() != after.by_timer.heating
    }
  }
}

test "a cut keeps its rules, and leaves no penny that one more move would save" {
  set_time_limit(120s)
  expect_a_good_cut(wasteful_hall(each(0..200)))
}

// These are the timers on which a trim is likeliest to regroup the days.
test "a cut is as good on a timer of a few switch times" {
  set_time_limit(120s)
  var hall = wasteful_hall(each(0..100))
  (hall.timer.capacity, hall.timer.blocks) = (each(4, 6), :any_days)
  expect_a_good_cut(hall)
}

test "extra heat stays out of the clips where other trimmed clips give the same card" {
  // The first needs other clips than the last that were trimmed. In the second, deleting a clip
  // ends the need for extra heat that was already held.
  (seed, capacity) = each((310, 4), (1494, 6))
  var hall = wasteful_hall(seed)
  (hall.timer.capacity, hall.timer.blocks) = (capacity, :any_days)
  expect_a_good_cut(hall)
}

test "a cut is as good with 56 bookings in four rooms" {
  set_time_limit(120s)
  var hall = wasteful_hall(each(1, 2, 4)), rng = random.new(56)
  hall.rooms = List.filled_by(4, at => copy hall.rooms[at % hall.rooms.size])
  for edit room in hall.rooms {
    room.bookings = List.filled_by(14, at => {
      start = 5 * rng.below(276)
      Booking { ..room.bookings[0], day: Day.all[at % 7], span: Span { start, end: start + 60 } }
    })
  }

  hall.timer = Timer { capacity: each(2, 20), step: :five, blocks: :any_days }
  expect_a_good_cut(hall)
}

test "a cut is as good for any clips, locks, bookings, weather, fuel and timer" (
  bookings: List<Booking>,
  clips: List<(Day, Span)>,
  locked: (Day, Span)?,
  weather: Weather,
  fuel: Fuel,
  timer: Timer,
) {
  set_time_limit(120s)
  expect_a_good_cut(Hall {
    ..hall_with(bookings[..min(bookings.size, 8)].map(it => it)),
    clips: heating_of(clips),
    locked: if locked is some(clip) { heating_of([clip]) } else { Heating {} },
    weather,
    fuel,
    timer,
  })
}
