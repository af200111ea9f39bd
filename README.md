# Warming the Village Hall

This page is for a caretaker whose heating timer holds only a few on and off times. It forecasts the air and the walls of each room through the week, and squeezes the heat that the bookings need into settings that the timer can hold. The forecast hasn't been checked against a real building, so treat it as an estimate.

- A **clip** is a part of one day when you want the heat on, such as Monday 07:40–11:30. The Timeline draws it as a bar that you can drag.
- A **warm-up** is a rise in a room's temperature that you've watched, such as 8° to 13.5° in 30 minutes with 3° outside. It tells the page how quickly that room heats.
- A **switch time** is one on or one off that the timer stores for a group of days.
- The **card** is what the page proposes, and what you print. It has the groups of days, their switch times, the week's cost and any bookings that would be cold. Where the timer can't follow the clips exactly, the card gives *extra heat*.

## Getting started

The page is written in Stet, whose pages are experimental, and it has only been tried in Chromium. It has no server of its own. Run this in the project's folder, and open http://127.0.0.1:8080.

    stet run --watch

### An example

A first visit shows an example hall. Monday's clips are 07:40–11:30 and 18:25–21:30, the week costs £74.47, and the toddler group is listed as cold.

1. Press **Warm it up** for the toddler group. Monday's first clip becomes 05:45–11:30, the cost is £76.12, and every booking is warm.
2. Press **Cut the waste.** The page says "Saved £2.70 a week, from £76.12 to £73.42", and every booking is still warm.
3. Go to **Timer.** The card uses 8 of 8 switch times, and **Print the card** prints it.

| Days | Set the timer to |
|-|-|
| Mon | On 06:00, off 21:30 |
| Tue, Thu | On 17:00, off 21:30 |
| Wed, Fri | On 08:15, off 14:00 |
| Sat | On 12:30, off 23:00 |
| Sun | Nothing to set |

### Your own hall

Press **Start your own,** and then **Start an empty hall.**

1. Under **Rooms,** describe each room, add a short and a long warm-up for it, and give the price of fuel.
2. Under **Bookings,** enter a usual week, with the temperature that each booking wants.
3. On the **Timeline,** set the weather, scrub or play through the week, and trim the clips that the page has drafted.
4. Under **Timer,** say what your timer holds, and print the card.

## The rules and limits

A rule that's marked **Proved** holds for any hall, clips and timer, as [explained below](#what-is-proved-and-what-is-only-tested).

### Rooms, bookings and fuel

- A hall has up to four rooms. One timer runs them all, and each has its own thermostat.
- Times are in multiples of five minutes. A booking or a clip belongs to one day, and may end at 24:00. One that runs past midnight is entered as two.
- Ticking more days while editing a booking adds a booking for each. Any that those days already have stay, and are still heated.
- Fuel costs from 0 to 200 pence a kWh, with up to four decimals. A decimal comma is taken if the browser's language has one. Any other price is refused, in words that last until the hall changes, you give an allowed price, or you leave Rooms.

### The forecast

- The week repeats, with the same weather every day. The forecast has a *reading* every five minutes, which is rounded down to a tenth of a degree.
- A room is two temperatures, its air and its walls. The warm-ups set how fast the radiators heat the air and how fast the walls take that heat. Draughts and the walls' mass are typical values. Sun, body heat, and heat that passes between rooms are left out.
- **Only the Rooms screen warns when the forecast misses a warm-up.** The card may still say that every booking is warm.

### The timer

- It does whatever its last switch said, through midnight, and from Sunday into Monday. So two days with the same settings may be heated differently before their first switch.
- Its times go in *steps*, such as 15 minutes, from 00:00. A switch time fires on every day of its group, even where it finds the timer already that way. A group's times needn't come in pairs.
- The limit is one total for all groups. Each switch time counts once for its group, "Every day" included.
- A group with no times takes none, reads "Nothing to set", and carries on as the day before left off. A timer with none at all is off, so a week that's heated throughout has one on, at 00:00.
- Days in a row don't run on from Sunday to Monday. A timer with weekdays and a weekend can also treat all seven days alike.

### The card

- **Proved:** There are always settings to propose. They never use more switch times than the timer holds, and each falls on one of its steps before 24:00.
- **Proved:** Days in a group have identical settings. Every day is in exactly one group, and each group is one that the timer can make.
- **Proved:** The timer is on whenever a clip is, locked or not. Each on is within a step of the start of a clip on one of the group's days, or is at the day's last step. Each off is within a step of the end of one, or is at 00:00.
- **Proved:** With no clips there's no heat. Otherwise the timer is on for no longer than if it heated every day from the earliest clip's start to the latest clip's end, on its steps.
- **Proved:** The cost and the cold list are those of a timer that's set from the card and runs week after week. Each room is forecast with that heating, its own warm-ups and the hall's weather, and the cost is for the heat in those forecasts.
- **Proved:** Every booking that dips below its wanted temperature is listed, once and in the order of the week, and no other is. That goes by each reading from its first moment to its last. Its temperature at the start, its lowest and its cold minutes are the forecast's. Those minutes are five for each reading that's too low, up to the booking's length.
- No other settings that the timer can hold cover the clips in fewer minutes. Ties go to fewer switch times, and then to fewer groups.
- **The fewest minutes can cost much more than another card would.** A quarter more has been seen, so a timer with more switch times can get a dearer card. The card never drops a clip to save money, which is for you or **Cut the waste** to do.
- The card is worked out again as soon as any clip changes, and may group the days differently. So a trim, a copy or **Warm it up** can take away extra heat that a booking on any day relied on. That booking is then listed as cold.
- The settings name each night that the heat stays on through, and each on which it stays on until an off at 00:00. A dial is fainter where only some of its days are heated.

### Drafted clips and Warm it up

- The page drafts the clips, and they follow the bookings until you trim, lock, unlock, copy, warm up or cut. They're then your own, until you turn **Clips follow the bookings** back on.
- **Degrees in hand** can be 0, ½, 1 or 2. The drafted clips and **Warm it up** keep each booking that far above what it wants, or at its thermostat if that's lower. Changing it doesn't move clips that are already your own, and a booking is only cold below what it wants.
- Heating starts at most 12 hours ahead, and takes all 12 if even that falls short. Where the thermostat allows, **Warm it up** is offered just when 12 hours would take the booking off the cold list.
- Clips are drafted in the order of the week, and never shortened afterward. So a booking can start well above what it wants, from the heat for another room or the warmth that Sunday leaves for Monday.

### Trimming

- Drag a clip or its ends, or drag on the empty track to draw one. Escape cancels a drag.
- Select a clip with a click or Enter, and the buttons above it will trim, delete, lock or unlock it. The arrow keys move the clip that has the focus, and Delete removes it. The keyboard alone can trim any clip.
- A press on the track that stays within 4px of where it began, or 10px for a finger, does just what a still one does. Once it goes further it's a drag, measured from where it began, and can come back to make a change of five minutes.
- A finger or a pen that sets off at least as much up or down as sideways is for scrolling the page, wherever it starts, and selects no clip. So a tap on the weather's slider only counts once it's lifted.
- Scrolling or selecting a clip never changes the hall, undo or redo.

### Locks

- Nothing changes or removes a locked clip until it's unlocked, apart from undo, redo and starting over. That's proved of a copy and a cut, and only tested otherwise.
- Locking and unlocking never change the card.
- Heat that's added beside or across a locked clip makes separate, unlocked clips on either side, so a clip that's moved onto it loses the part that they share. Clips that touch join if both are locked, or neither is.
- When the clips follow the bookings, the locked ones stay, and the rest are drafted with their warmth counted.

### Copy day

**Copy day** pauses the playhead, and asks which of the other six days should get the shown day's clips. None is ticked at first, and at least one has to be. Cancel and Escape change nothing. It's never printed, even while it's asking.

- **Proved:** Each ticked day then has the shown day's clips at the same times, its own locked clips, and no others. So copying a day with no clips clears the unlocked ones, and heat that carries on past midnight isn't copied.
- **Proved:** The copies of locked clips are locked too, and nothing else is newly locked.
- **Proved:** The shown day and the days that weren't ticked keep their clips and locks, and nothing else in the hall changes.
- **Proved:** A copy is only made if some clip or lock would change.
- The Timeline stays on the shown day. Until the next change, it says which days were copied to, or that the copy would change nothing. It also names the days that their own locks leave unlike the shown day. To replace such a clip, unlock it first.

### Cut the waste

**Cut the waste** is beside the cost and **Degrees in hand,** on the Timeline and the Timer screen. It rewrites the clips so that their card costs less. These four rules are **checked on every cut, by a check that's proved,** in the weather that's set.

- The cost is lower, and the costs that are reported are those of the two cards.
- At each reading of each booking, the room is at least as warm as it was, or else still has what the booking wants plus the degrees in hand. So no booking joins the cold list.
- Wherever the timer was on during a booking, it's still on.
- Nothing in the hall changes but its clips.

What it finds is only tested.

- It stops when none of these would save a penny within those rules: dropping one of the card's ons, making an on a step later, making an off a step earlier, deleting a clip that overlaps no booking in any room, even if it touches one, or taking freshly drafted clips. A second press finds nothing, but **the result needn't be the cheapest card of all.**
- An off at 00:00 can move to the night before, and an on at a day's last step to the morning after, if the timer can be set that way.
- Extra heat only becomes clips if trimmed clips wouldn't give the same card, and then only the stretches that the card would change without. So after a cut, a booking may rely on extra heat, and show as cold with **My clips** alone.
- Heat that's for no booking stays if a booking that's short of its degrees in hand would be even a tenth of a degree colder without it.
- Until the next change, the page says what was saved, or "Nothing to cut".
- The page can be used while it works. If the hall has changed by the end, nothing is cut, and the page says so.

### The focus

- A key only moves or deletes what you chose. The focus stays with a clip that you move, and with a booking that you save, which is brought into view however long the list is.
- If the shown clips change under the focus, as by an undo, a cut, another tab or playing past midnight, it goes to their track. The keys then act on no clip until you choose one.
- After you delete a booking, a warm-up or a room, the focus stays in its list, but on no button. Tab goes on from there.
- If an undo or another tab changes a list, the focus stays with its own booking or warm-up, or else is on none.

### Undo, saving and other tabs

- Ctrl+Z undoes any change since the page was opened, or since another tab last changed the hall. A whole copy or cut is one step. One that changes nothing leaves nothing to undo, and clips that were following the bookings go on doing so.
- The hall is saved only in this browser, with no backup or export. A browser that's killed can lose the last minute of changes.
- A saved hall is checked as it's read. One that breaks a limit or can't be read is reported and not used. At the next change it's set aside under the key `village-hall.unread`, and the page can't bring it back.
- A new hall has ½ a degree in hand and no locks, and so does one that was saved before those could be chosen.
- No tab saves over a change that it has missed. It refuses its own change, says so, and shows the newer hall.
- A form stays open until it's saved or canceled, unless another tab changes the rooms themselves, or changes or moves the booking that it's editing.

## What is proved, and what is only tested

It's proved that the card fits the timer and covers the clips, that its cost and its cold list follow from the forecast, and that a copy does what's marked above. The proofs cover the working out, and not the page around it. They also don't rule out a panic while forecasting, which would leave the page without an answer, though the most extreme halls are tested.

Two searches aren't proved to be right, so their answers are checked on every call.

- The search for the best card is proved only to end without a panic. If its answer ever failed the check, the page would propose the same on and off for every day, which is proved to keep the card's proved rules.
- If the search for a cut ever failed its check, the page would say that something went wrong, and change nothing.

Everything else is only tested.

- That the card has the fewest minutes is compared with a slow model, for every step and kind of group, on clips that needn't be on the steps. It's also compared with an exhaustive search of up to four switch times, on days of six slots.
- The forecast's temperatures and heat are compared with a plain model and with cases worked by hand. Their fit to the warm-ups is tested too.
- The drafted clips and **Warm it up** are tried on full weeks in up to four rooms.
- That a cut finds what it should is judged on generated halls, by making each move on a plain model of the timer.
- All that the page takes in, draws, prints and saves is tested in a browser, including the locks, the keys and the costs of other sizes of timer. One test sets a timer from the card's words alone, and checks the clips, the hours, the nights, the cost and the cold bookings against that. Touch is tested as Chromium emulates it, and hasn't been tried on a real phone or with a real pen.

## The code

`stet test` runs the tests, and `stet prove` proves the claims. The code is in three folders of site/src.

- **rules/** has the plain functions and their claims. The card's settings are a `Program`, which search.stet finds with choices.stet and ways.stet. The search for a cut is in savings.stet, which builds on shave.stet and runs in a worker. The claims behind the proved rules are in switches.stet, timer.stet, grouping.stet, squeeze.stet, cold.stet, outlook.stet, proposal.stet, safeguards.stet, cut.stet and day_copy.stet. They stop at the `Proposal` that the page draws from, and at the hall that a cut or a copy returns.
- **state/** has the vars. Every change to the hall goes through saved.stet, and pressing.stet follows a press on the clips' track.
- **views/** has what's drawn.

Tests are filed beside what they test, and share pages.tests, pointers.tests and rules/helpers.tests. Keep each spec function and slow model apart from the code that it checks, so that one slip can't change both.

The page uses Stet's look, icons, data table, tabs, dialog, range slider, tooltips, shortcuts and undo. It leaves out extra/sortable and its dragging, since a clip is trimmed along a time axis and has to follow a finger at once, and extra/panes and extra/zoomable, since a whole day always fits the window. Copy day leaves out the combobox's MultiSelect, since six checkboxes need no typing, and toasts, since its message has to last just until the next change.
