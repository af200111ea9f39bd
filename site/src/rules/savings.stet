// Searches for clips whose card costs less, within the safeguards.
//
// Whether a move is taken depends only on the clips, the cost and the safeguards. A second search
// would have the same moves and safeguards that are no looser, so it finds nothing.
import ./draft { draft }
import ./forecast { forecast }
import ./hall { Hall }
import ./heat { Model }
import ./outlook { Outlook, outlook_of }
import ./proposal { Proposal }
import ./safeguards { is_safe, keeps_heat_on }
import ./schedule { Heating }
import ./shave { Priced, shave, shave_midnights }
import ./squeeze { propose }
import ./timer { Timer }
import ./week { Day, Span }

// Returns none if no move saves a penny.
pub fn find_savings(now: Proposal) -> Heating? {
  hall = now.hall
  var search = Search {
    judge: Judge { hall, models: hall.rooms.map(room => room.model()), before: now.by_timer },
    own: now.clips,
    drafted: draft(hall),
    asked: now.clips,
    clips: now.clips,
    card: Priced { program: now.program, pence: now.by_timer.pence },
  }

  // The cost only falls, so a draft that's no use now never will be.
  search.try_draft()
  while search.try_shaving() or search.try_midnights() or search.try_deleting() {}
  if search.card.pence < now.by_timer.pence { search.clips } else { none }
}

data Judge { hall: Hall, models: List<Model>, before: Outlook }

// What this heating would cost, or none if it isn't safe.
fn Judge.price(self, heating: Heating) -> Int? {
  if not keeps_heat_on(@hall, @before.heating, heating) { return none }
  after = outlook_of(@hall, heating, List.filled_by(@models.size, at => {
    forecast(@hall.rooms[at], @models[at], @hall.weather, heating)
  }))

  if is_safe(@hall, @before, after) { after.pence } else { none }
}

// The card for these clips, if it's safe and costs no more than this.
fn Judge.card_for(self, clips: Heating, most_pence: Int) -> Priced? {
  program = propose(clips, @hall.timer)
  pence = try @price(program.heating())
  if pence <= most_pence { Priced { program, pence } } else { none }
}

// `card` is the proposal for `clips`, which are `asked` and any extra heat that had to join them.
data Search {
  judge: Judge,
  own: Heating,
  drafted: Heating,
  asked: Heating,
  clips: Heating,
  card: Priced,
}

fn Search.try_draft(edit self) {
  @card = @judge.card_for(@drafted, @card.pence - 1) else return
  (@asked, @clips) = (@drafted, @drafted)
}

fn Search.try_shaving(edit self) -> Bool {
  shaved = shave(@card, heating => @judge.price(heating))
  shaved.pence < @card.pence and @aim_for(shaved)
}

fn Search.try_midnights(edit self) -> Bool {
  for heating in shave_midnights(@card.program) {
    if @judge.price(heating) is none { continue }
    if @judge.card_for(heating, @card.pence - 1) is some(card) and @aim_for(card) { return true }
  }

  false
}

fn Search.try_deleting(edit self) -> Bool {
  before = @card.pence
  for (day, clip) in list_spans(@clips.without(@judge.hall.locked)) {
    if @judge.hall.is_booked(day, clip) { continue }
    fewer = cleared(@clips, day, clip)
    @card = @judge.card_for(fewer, @card.pence - 1) else continue
    (@asked, @clips) = (cleared(@asked, day, clip), fewer)
  }

  if @card.pence == before { return false }

  // The new card may not need the extra heat that the last one did.
  if @clips != @asked { _ = @aim_for(copy @card) }
  true
}

// Finds clips whose proposal heats as this card does, or else is safe and costs no more.
fn Search.aim_for(edit self, goal: Priced) -> Bool {
  heating = goal.program.heating()
  var tried = List<Heating>()
  for trimmed in [@asked.within(heating), @own.within(heating), @drafted.within(heating)] {
    if tried.has(trimmed) { continue }
    tried.push(copy trimmed)
    @card = @judge.card_for(trimmed, goal.pence) else continue
    (@asked, @clips) = (trimmed, trimmed)
    return true
  }

  trimmed = @asked.within(heating)
  held = hold(trimmed, heating, @judge.hall.timer)
  @card = @judge.card_for(held, goal.pence) else return false
  (@asked, @clips) = (trimmed, held)
  true
}

// The trimmed clips would regroup the days, and so lose some of this heating. This makes clips of
// what would be lost, and then takes back each of those that the card stays the same without.
fn hold(trimmed: Heating, heating: Heating, timer: Timer) -> Heating {
  var held = copy trimmed
  loop {
    lost = heating.without(propose(held, timer).heating())
    if lost.minutes() == 0 { break }
    held = held.plus(lost)
  }

  for (day, extra) in list_spans(held.without(trimmed)).sorted_by(((_, span)) => -span.minutes()) {
    fewer = cleared(held, day, extra)
    if propose(fewer, timer).heating() == heating { held = fewer }
  }

  held
}

fn list_spans(heating: Heating) -> List<(Day, Span)> {
  Day.all.flat_map(day => heating.on(day).spans.map(span => (day, span)))
}

fn cleared(heating: Heating, day: Day, span: Span) -> Heating {
  var hole = Heating {}
  hole.on(day).add(span)
  heating.without(hole)
}
