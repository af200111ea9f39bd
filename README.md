# Warming the Village Hall

A page for a caretaker whose heating timer holds only a few on and off times. It forecasts the air and the walls of each room through the week, and squeezes the heat that the bookings need into settings that the timer can hold.

It's written in Stet, whose pages are experimental, and it has only been tried in Chromium. There's no server, and the hall is saved in the browser.

    stet run --watch    # serves it at http://127.0.0.1:8080
    stet test
    stet prove

## Using it

The page opens on an example hall. **Start your own** clears it.

1. **Rooms.** Describe up to four rooms, and add a short and a long warm-up that you've watched in each.
2. **Bookings.** Enter a usual week, with the temperature that each booking wants.
3. **Timeline.** Scrub or play through the week. The heating clips follow the bookings until you trim one. Drag a clip or its ends, or select it with a click or Enter and use the buttons above, which also lock and unlock it. The arrow keys move the clip that has the focus, and Delete removes it. **Copy day** gives other days the shown day's clips. Escape cancels a drag, and Ctrl+Z undoes any change since the page was opened, or since another tab last changed the hall.
4. **Timer.** Say what the timer holds, and print the card with its settings, the week's cost and any cold bookings.

**Cut the waste** and **Degrees in hand** are beside the cost, on the Timeline and the Timer screen.

## The rules

These are proved, for any hall, clips and timer. The *program* is the groups of days and the switch times that the page proposes, and the *card* shows it.

- **A proposed program never uses more switch times than the timer holds, and each falls on one of its steps before 24:00.** There's always a proposal.
- **Days in a group have identical settings.** Every day is in exactly one group, and each group is one that the timer can make, such as days in a row.
- **Every booking that dips below its wanted temperature is listed,** once and in the order of the week, and no other is. Its temperature at the start, its lowest and its cold minutes are those of the forecast. All that goes by readings five minutes apart, from a booking's first moment to its last.
- **The cold list and the cost are those of a timer that's set to the proposed program,** and obeys its last switch week after week. Each room is forecast with that heating, its own warm-ups and the hall's weather, and the cost is for the heat in those forecasts. Whether a forecast's temperatures and heat are right is only tested.
- **That timer is on whenever a clip is, locked or not.** It may be on at other times too. Each on is within a step of the start of a clip on one of the group's days, or is at the day's last step. Each off is within a step of the end of one, or is at 00:00.
- **With no clips there's no heat,** and otherwise the timer is on for no longer than if it heated every day from the earliest clip's start to the latest clip's end, on its steps. That it heats for as few minutes as it can is only tested.

The search for the best program is proved to end without a panic, but not to be right. Its answer is checked against these rules on every call. If it ever failed that check, the page would propose the same on and off for every day, which is proved to keep them.

**A cut lowers the cost, keeps the three rules under Cut the waste, and adds no booking to the cold list,** in the weather that's set. It changes nothing in the hall but its unlocked clips, and reports the true costs of the cards before and after. The search for a cut isn't proved. Its answer is checked on every call, and that check is proved. If it ever failed, the page would say that something went wrong, and change nothing.

**After a copy, each ticked day has the shown day's clips, its own locked clips, and no others.** The shown day and the days that weren't ticked keep their clips and locks. No lock is lost, and only the copies of locked clips are newly locked. A copy is only made if some clip or lock would change. The clips then stop following the bookings, and nothing else in the hall changes. That's all about clips, and not heat: the card is worked out again, so any day's heating can change, and a booking on a day that wasn't ticked can become cold. It's then listed.

The proofs cover the working out, and not the page around it. That the page uses what was entered and ticked, shows and prints the answers, and saves the hall is only tested. The proofs also don't rule out a panic while forecasting, which would leave the page without an answer, though the most extreme halls are tested.

These are only tested.

- No other program that the timer can hold covers the clips in fewer minutes, and ties go to fewer switch times and then fewer groups. That's compared with a slow model, for every step and kind of group, on clips that needn't be on the steps. It's also compared with an exhaustive search of up to four switch times, on days of six slots.
- The temperatures and the heat used, which are compared with a plain model and with cases worked by hand, and their fit to the warm-ups.
- The clips that the page drafts, and **Warm it up,** on full weeks in up to four rooms. Where the thermostat allows, it's offered just when 12 hours of heat beforehand would take the booking off the timer's cold list.
- That a cut finds what it should: no move that it's meant to try would save another penny, a second press finds nothing, and extra heat only becomes clips when it has to. That's judged on drawn halls, by making each move on a plain model of the timer.
- That no drag, key or button changes a locked clip, and that locking and unlocking leave the card alone.
- No tab saves over a change that it has missed. It refuses its own change, says so, and shows the newer hall.
- A form stays open until it's saved or canceled, unless another tab changes the rooms themselves, or changes or moves the booking that it's editing.
- The keyboard can trim any clip, and the focus stays with a clip that's moved or a booking that's saved, which is brought into view however long the list is.
- Scrolling or selecting a clip never changes the hall, undo or redo, and a key only moves or deletes what was chosen. Touch is tested as Chromium emulates it, and hasn't been tried on a real phone or with a pen.
- A saved hall is checked as it's read, and one that breaks a limit is reported and not used.
- All that the page draws and does, including the costs of other sizes of timer. One test sets a timer from the card's words alone, and checks the clips, the hours, the nights, the cost and the cold bookings against that.

The forecast hasn't been checked against a real building, so treat it as an estimate.

## The timer

- It does whatever its last switch said, through midnight, and from Sunday into Monday. So two days with the same settings may be heated differently before their first switch.
- A switch time is an on or an off, from 00:00 up to the day's last step. It fires on every day of its group, even where it finds the timer already that way. A group's times needn't come in pairs.
- The limit is one total for all groups. Each switch time counts once for its group, "Every day" included, and a group with no times takes none.
- A group with no times reads "Nothing to set", and carries on as the day before left off. A timer with none at all is off, so a week that's heated throughout has one on, at 00:00.
- The settings name each night that the heat stays on through, and each on which it stays on until an off at 00:00. A dial is fainter where only some of its days are heated.

## Cut the waste

It rewrites the clips so that the card costs less. They're then the caretaker's own, and the card is still the proposal for them. Comparing the card before with the card after:

- At each reading of each booking, the room is at least as warm as it was, or else is still at or above what the booking wants plus the degrees in hand.
- Wherever the timer was on during a booking, it's still on.
- Locked clips are as they were.

It stops when none of these would save a penny within those rules: dropping one of the card's ons, making an on a step later, making an off a step earlier, deleting a clip that meets no booking, or taking freshly drafted clips. **That needn't be the cheapest card of all.** A second press finds nothing.

- A clip meets a booking if they overlap, in any room. One that only touches a booking doesn't.
- An off at 00:00 can move to the night before, and an on at a day's last step to the morning after, if the timer can be set that way.
- The timer's extra heat only becomes clips if trimmed clips wouldn't give the same card, and then only the stretches that the card would change without.
- The rules are about the card. So after a cut, a booking may rely on the timer's extra heat, and show as cold with **My clips** alone.
- Heat that's for no booking stays if a booking that's short of its degrees in hand would be even a tenth of a degree colder without it.
- The page says what was saved until the next change, and one undo takes it all back. "Nothing to cut" changes nothing, and leaves nothing to undo.
- The page can be used while it works. If the hall has changed by the end, nothing is cut, and the page says so.

## Locks

- Nothing changes or removes a locked clip until it's unlocked, apart from undo, redo and starting over. The timer is on throughout it.
- Heat that's added beside or across it makes separate, unlocked clips on either side. Clips that touch join if both are locked, or neither is.
- A clip that's moved onto a locked one loses the part that they share.
- Locking and unlocking never change the card. Like any trim, they stop the clips following the bookings.
- When the clips follow the bookings, the locked ones stay, and the rest are drafted with their warmth counted.

## Copy day

It pauses the playhead, and asks which of the other six days to copy the shown day to. None is ticked at first, and at least one has to be. Cancel and Escape change nothing. It's never printed, even while it's asking.

- Each ticked day gets the shown day's clips, at the same times, in place of its unlocked ones. So it has heat wherever the shown day has a clip, and copying a day with no clips clears it.
- **A ticked day keeps its own locked clips,** since nothing may remove one, and the page says which days that leaves unlike the shown day. The copies go around them or join them, as under Locks. To replace one, unlock it first.
- A copy of a locked clip is locked too. Bookings aren't copied.
- The clips of the shown day, and of any day that isn't ticked, never change.
- A day runs from 00:00 to 24:00. Heat that carries on past midnight is the next day's clip, and isn't copied.
- Like any trim, a copy stops the clips following the bookings. The card, the cost and the cold list follow at once.
- The Timeline stays on the shown day. The page says which days were copied to until the next change, and one undo takes it all back.
- If every clip and lock would stay as it is, the page says so and changes nothing. There's nothing to undo, and clips that follow the bookings still do.

## Pointers and keys

- A finger or a pen that sets off at least as much up or down as sideways is for scrolling the page, wherever it starts. It changes nothing in the hall, selects no clip, and leaves undo and redo as they were. So a tap on the weather's slider only counts once it's lifted.
- A press on the clips' track that stays within 4px of where it began, or 10px for a finger, does just what a still one does. Once it goes further it's a drag, measured from where it began, and can come back to make a change of five minutes.
- If the shown clips change under the focus, as by an undo, a cut, another tab or playing past midnight, the focus goes to their track. The keys then act on no clip until one is chosen again.
- After a booking, a warm-up or a room is deleted, the focus stays in its list, but on no button. Tab goes on from there.
- If an undo or another tab changes a list, the focus stays with its own booking or warm-up, or else is on none.

## Other rules and limits

- One timer runs every room, and each room has its own thermostat.
- Days in a row don't run on from Sunday to Monday. A timer with weekdays and a weekend can also treat all seven days alike.
- A cold booking's minutes are five for each reading that's too low, up to the booking's length.
- The proposal has the fewest minutes of heating, and **that card can cost much more than another that the timer could hold.** A quarter more has been seen, so a timer with more switch times can get a dearer card. It never drops a clip to save money. That's for the caretaker, or for **Cut the waste.**
- **Warm it up** can regroup the days, and so take away extra heat that another booking relied on. That booking is then listed as cold.
- The caretaker keeps 0, ½, 1 or 2 degrees in hand. Changing that leaves his own clips alone, and the cold list still goes by what each booking wants. A new hall, or one that was saved before there was a choice, has ½ in hand and no locks.
- The drafted clips and **Warm it up** keep each booking above what it wants by the degrees in hand, or at its thermostat if that's lower. Heating starts at most 12 hours ahead, and takes all 12 if even that falls short.
- Clips are drafted in the order of the week, and never shortened afterward. So a booking can start well above what it wants, from the heat for another room or the warmth that Sunday leaves for Monday, which is for **Cut the waste** to trim.
- Fuel costs from 0 to 200 pence a kWh, with up to four decimals. Any other price is refused, in words that last until the hall next changes, an allowed price is given, or Rooms is left. A decimal comma is taken if the browser's language has one.
- **Ticking more days while editing a booking adds bookings,** one for each day. Any that those days already have stay as they are, and are still heated.
- **Only the Rooms screen warns when the forecast misses a warm-up.** The card and the cold list don't, and may still say that every booking is warm.
- Times are in multiples of five minutes. Clips and bookings are entered day by day, and may end at 24:00. One that runs past midnight is entered as two.
- The week repeats, with the same weather every day. Temperatures are rounded down to a tenth of a degree.
- A room is two temperatures, its air and its walls. The warm-ups set how fast the radiators heat the air and how fast the walls take that heat. Draughts and the walls' mass are typical values. Sun, body heat, and heat that passes between rooms are left out.
- The hall is only in this browser, with no backup or export. A browser that's killed can lose the last minute of changes. A save that can't be read is set aside under the key `village-hall.unread` at the next change, and the page can't bring it back.

## The code

In site/src, rules/ has the plain functions and their claims, state/ has the vars, and views/ has what's drawn. The claims behind the rules above are in switches.stet, timer.stet, grouping.stet, squeeze.stet, cold.stet, outlook.stet, proposal.stet, safeguards.stet, cut.stet and day_copy.stet. They stop at the `Proposal` that the page draws from, and the hall that a cut or a copy returns. The search for a program is in rules/search.stet, which builds on choices.stet and ways.stet. The search for a cut is in rules/savings.stet, which builds on shave.stet, and it runs in a worker.

The page uses Stet's look, icons, data table, tabs, dialog, range slider, tooltips, shortcuts and undo. It leaves out extra/sortable and its dragging, since a clip is trimmed along a time axis and has to follow a finger at once, and extra/panes and extra/zoomable, since a whole day always fits the window. Copy day leaves out the combobox's MultiSelect, since six checkboxes need no typing, and toasts, since its message has to last just until the next change.
