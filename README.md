# Warming the Village Hall

A page for a caretaker whose heating timer holds only a few on and off times. It forecasts the air and the walls of each room through the week, and squeezes the heat that the bookings need into settings that the timer can hold.

It's written in Stet, whose pages are experimental, and it has only been tried in Chromium. There's no server, and the hall is saved in the browser.

    stet run --watch    # serves it at http://127.0.0.1:8080
    stet test
    stet prove

## Using it

The page opens on an example hall. **Start your own** clears it.

1. **Rooms.** Describe up to four rooms, and add a short and a long warm-up that you've watched in each.
2. **Bookings.** Enter a usual week, with the temperature that each booking wants.
3. **Timeline.** Scrub or play through the week. The heating clips follow the bookings until you trim one. Drag a clip or its ends, or select it and use the buttons above, the arrow keys and Delete. Escape cancels a drag, and Ctrl+Z undoes any change.
4. **Timer.** Say what the timer holds, and print the card with its settings, the week's cost and any cold bookings.

## The rules

These are proved, for any clips, timer and bookings. The claims are in timer.stet, squeeze.stet, cold.stet and outlook.stet, in site/src/rules.

- **A proposed program never uses more switch times than the timer holds, and each falls on one of its steps.**
- **Days in a group have identical settings,** and every day is in exactly one group.
- **Every booking that dips below its wanted temperature is listed,** and no other is. That goes by the forecast's readings, which are five minutes apart, from a booking's first moment to its last. Making those readings is only tested.
- **The timer is on whenever a clip is.** The squeeze only ever adds heat.

These are only tested.

- No other program covers the clips in fewer minutes. That's compared with an exhaustive search, on days of six slots.
- The groups are of a kind that the timer allows, such as days in a row.
- The temperatures, their fit to the warm-ups, the cost, and the clips that the page drafts.
- All that the page draws and does, including that its list of cold bookings is the one for the proposed program. Page tests read back the figures, lists and curves.

The forecast hasn't been checked against a real building, so treat it as an estimate.

## What the brief left open

- One timer runs every room, and each room has its own thermostat.
- The timer's limit counts each on and each off once for its group. A group that stays off takes none. Heat that runs through midnight takes an off at 24:00 and an on at 00:00.
- The proposal has the fewest minutes of heating, which may not be quite the lowest cost. It never drops a clip to save money, since that's the caretaker's choice.
- The drafted clips keep each booking at least half a degree above what it wants, or at its thermostat if that's lower. Heating starts at most 12 hours ahead, and takes all 12 if even that falls short.
- Clips are drafted in the order of the week, and never shortened afterward. So a booking can start well above what it wants, from the heat for another room or the warmth that Sunday leaves for Monday, and trimming may save money.
- Times are in multiples of five minutes. A booking that runs past midnight is entered as two.
- The week repeats, with the same weather every day. Temperatures are rounded down to a tenth of a degree.
- A room is two temperatures, its air and its walls. The warm-ups set how fast the radiators heat the air and how fast the walls take that heat. Draughts and the walls' mass are typical values. Sun, body heat, and heat that passes between rooms are left out.

## The code

In site/src, rules/ has the plain functions and their claims, state/ has the vars, and views/ has what's drawn.

The page uses Stet's look, icons, data table, tabs, dialog, range slider, tooltips, shortcuts and undo. It leaves out extra/sortable and its dragging, since a clip is trimmed along a time axis and has to follow a finger at once, and extra/panes and extra/zoomable, since a whole day always fits the window.
