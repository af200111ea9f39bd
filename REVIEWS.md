# Reviews

## 2027-01-09, at 2fcbb02

Two bugs, both in handling clips on the Timeline, and both can be undone. I found no wrong card, cost or cold list.

### Bugs

**1. After Ctrl+Z, the keys delete or move a clip that he never touched.**

- Input: on the example hall's Monday, drag the clip 18:25–21:30 to the early morning, past the other one. Press Ctrl+Z, and then Delete.
- Right: Delete removes the clip that he was working on, now back at 18:25–21:30, or else does nothing. README.md says that the focus stays with a clip that's moved.
- Seen: it deletes 07:40–11:30. Nothing on the screen showed that clip as selected or as having the focus. The card drops to £59.60, and the toddler group starts at 6.0°.
- The same with the arrows: click 18:25–21:30, press Left until it joins the morning clip (83 times), and press Ctrl+Z to part them. Right then moves the morning clip, and joins them again as 07:45–14:40.
- The same after drawing 02:00–04:00 and undoing that: Delete removes 07:40–11:30.

**2. A tap or a click that slips slightly moves the clip that it was meant to select, or draws a new one.**

- Input: the example hall on a touch screen 390px wide, with **Clips follow the bookings** on. Tap Monday's clip 05:05–11:30, with the finger slipping 3px. Chromium counts that as a tap, and sends a click.
- Right: the clip is selected and nothing changes, as with a tap that's perfectly still. README.md says to select a clip with a click, and that the clips follow the bookings until one is trimmed.
- Seen: the clip becomes 05:15–11:40, the card changes from on 05:00 to on 05:15, and the clips stop following the bookings.
- With a mouse, in a window 1366px wide, a slip of 1px moved the clip in 4 of 12 clicks.
- On the example as it opens, such a click on the empty track at 02:00 makes a clip 02:00–02:05, which is 3px wide. The card then has the heat on from 23:45 on Sunday, and goes from £74.47 to £78.76.

### For the owner to decide

- **The card doesn't say when the forecast disagrees with the warm-ups.** Take one brick room at 1° by night and 7° by day, with warm-ups of 8° to 14° in 30 minutes and 8° to 15° in 8 hours, both with 3° outside. For a booking on Wed 18:00–20:00 that wants 16°, the page says "Every booking is warm". Only the Rooms screen says that the forecast misses a warm-up by 3.2°. A room with no warm-ups does get a warning on the card.
- **A copy keeps a ticked day's locked clips,** though the ticket has it replace that day's clips. Copying Monday's locked 02:00–03:00 onto Tuesday's locked 03:00–04:00 gives one locked clip, 02:00–04:00. The page says that the locks were kept.
- **A copy can chill a day that wasn't ticked.** On the example, warm up the toddler group, and copy Sunday to Saturday. Monday's clips are the same, but the toddlers now start at 18.1°, and want 19°. They're listed as cold, and the copy's message doesn't mention it.
- **There's no way back to a lost hall.** Starting over and then reloading loses it for good, as the dialog warns. A save that's cut short is replaced by the example, and the page can't bring it back. There's no export.

### What I tried

All but the second of these were on the built page, in Chromium.

- 120 random halls, with locks, clips at midnight and every kind of timer, before and after a copy and a cut. I ran a separate timer and forecast from the settings on the screen. The limits, the cover, the cost to the penny, the cold list and the rules for a copy and a cut all held. Those rooms had no warm-ups.
- The project's own judge of a cut, on 2,000 more halls. It passed.
- 168 bookings in four rooms, and 504 clips. A cut, a trim and a change of weather each took under 0.3 s.
- The most extreme warm-ups, weather and fuel, odd prices and names, and six damaged saves. Nothing panicked, and each bad save was reported.
- Double clicks, held keys, Ctrl+Z in fields and dialogs, drags that leave the track, a second tab, the card's print layout, and Copy day in windows from 320 to 1920px wide.
