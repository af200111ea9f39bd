# Reviews

## 2027-01-09, at 2fcbb02

Two bugs, both in handling clips on the Timeline, and both can be undone. I found no wrong card, cost or cold list.

### Bugs

**1. After Ctrl+Z, the keys delete or move a clip that he never touched.**

- Input: on the example hall's Monday, drag the clip 18:25–21:30 to the early morning, past the other one. Press Ctrl+Z, and then Delete.
- Right: Delete removes the clip that he was working on, now back at 18:25–21:30, or else does nothing. README.md says that the focus stays with a clip that's moved.
- Seen: it deletes 07:40–11:30. Nothing on the screen showed that clip as selected or as having the focus. The card drops to £59.60, and the toddler group starts at 6.0°.
- The same with the arrows: click 18:25–21:30, press Left until it joins the morning clip (83 times), and press Ctrl+Z to part them. Right then moves the morning clip, and joins them again as 07:45–14:40.
- The same after drawing 02:00–04:00 and undoing that: Delete removes 07:40–11:30.

**2. A tap or a click that slips slightly moves the clip that it was meant to select, or draws a new one.**

- Input: the example hall on a touch screen 390px wide, with **Clips follow the bookings** on. Tap Monday's clip 05:05–11:30, with the finger slipping 3px. Chromium counts that as a tap, and sends a click.
- Right: the clip is selected and nothing changes, as with a tap that's perfectly still. README.md says to select a clip with a click, and that the clips follow the bookings until one is trimmed.
- Seen: the clip becomes 05:15–11:40, the card changes from on 05:00 to on 05:15, and the clips stop following the bookings.
- With a mouse, in a window 1366px wide, a slip of 1px moved the clip in 4 of 12 clicks.
- On the example as it opens, such a click on the empty track at 02:00 makes a clip 02:00–02:05, which is 3px wide. The card then has the heat on from 23:45 on Sunday, and goes from £74.47 to £78.76.

### For the owner to decide

- **The card doesn't say when the forecast disagrees with the warm-ups.** Take one brick room at 1° by night and 7° by day, with warm-ups of 8° to 14° in 30 minutes and 8° to 15° in 8 hours, both with 3° outside. For a booking on Wed 18:00–20:00 that wants 16°, the page says "Every booking is warm". Only the Rooms screen says that the forecast misses a warm-up by 3.2°. A room with no warm-ups does get a warning on the card.
- **A copy keeps a ticked day's locked clips,** though the ticket has it replace that day's clips. Copying Monday's locked 02:00–03:00 onto Tuesday's locked 03:00–04:00 gives one locked clip, 02:00–04:00. The page says that the locks were kept.
- **A copy can chill a day that wasn't ticked.** On the example, warm up the toddler group, and copy Sunday to Saturday. Monday's clips are the same, but the toddlers now start at 18.1°, and want 19°. They're listed as cold, and the copy's message doesn't mention it.
- **There's no way back to a lost hall.** Starting over and then reloading loses it for good, as the dialog warns. A save that's cut short is replaced by the example, and the page can't bring it back. There's no export.

### What I tried

All but the second of these were on the built page, in Chromium.

- 120 random halls, with locks, clips at midnight and every kind of timer, before and after a copy and a cut. I ran a separate timer and forecast from the settings on the screen. The limits, the cover, the cost to the penny, the cold list and the rules for a copy and a cut all held. Those rooms had no warm-ups.
- The project's own judge of a cut, on 2,000 more halls. It passed.
- 168 bookings in four rooms, and 504 clips. A cut, a trim and a change of weather each took under 0.3 s.
- The most extreme warm-ups, weather and fuel, odd prices and names, and six damaged saves. Nothing panicked, and each bad save was reported.
- Double clicks, held keys, Ctrl+Z in fields and dialogs, drags that leave the track, a second tab, the card's print layout, and Copy day in windows from 320 to 1920px wide.

## 2027-01-09, at 0325e6b

A second look, mostly at Bookings, Rooms, the weather and rooms with warm-ups. Three bugs, all in handling the page, and all can be undone until it's left. I found no wrong card, cost or cold list. The code hasn't changed since the review above, so its two bugs are still open.

### Bugs

**1. After he deletes a booking, Space deletes another one.**

- Input: on the example's Bookings screen, click the bin beside Yoga. Then press Space, as if to scroll down.
- Right: only Yoga is deleted. He never chose another booking.
- Seen: Wednesday's Lunch club is deleted too, and Enter does the same. Nothing showed it as having the focus, and the highlighted row was Post office, two rows above. There's no message and the cost stays at £74.47, so it's easy to miss. One undo brings it back.
- The same under Rooms: click the cross beside the Main hall's first warm-up, and press Space. Both warm-ups are gone.

**2. On a phone, scrolling the page can change the weather, and so the card.**

- Input: the example on a touch screen 390px wide. Swipe straight up by 150px to reach the cost, with the finger landing on the line of the Outside slider, 329px from the left and well clear of both thumbs.
- Right: the page scrolls, and the hall is as it was. The finger never moved sideways, and it wasn't a tap.
- Seen: the page scrolls, and the day's 7° becomes 17°, which is saved. £74.47 becomes £49.29, and the cold toddler group gives way to "Every booking is warm". Only the slider and its label show why.
- With **Clips follow the bookings** on, Monday's on moves from 05:00 to 08:00, and every other on is an hour or more later.
- A swipe up that starts on the clips' track doesn't scroll at all. If it drifts 10px sideways, it moves Monday's 07:40–11:30 to 08:20–12:10, or draws a clip of 40 minutes. That's a longer slip than in bug 2 of the review above.

**3. With 84 bookings or more, the focus can land on the wrong booking after a save.**

- Input: in an empty hall, in a window of 1366 by 900, add Class 1 to Class 12, an hour each from 08:00, on all seven days. By the keyboard, edit Monday's Class 1, untick Mon, tick Sun, and save. Then press Tab and Enter, to delete it.
- Right: the focus is on the booking that was saved, now on Sunday, as README.md says. With 83 bookings it is.
- Seen: the focus is on Tuesday's Class 1, and that's the one that's deleted.

### For the owner to decide

- **The fewest minutes can cost much more than README.md's "not quite the lowest cost".** In an empty hall whose timer groups weekdays and the weekend, book Tue 10:00–11:00 at 14° and Wed 21:00–24:00 at 16°. With 3 switch times the card costs £90.66. With 4 it costs £103.52, to save 15 minutes, though that timer could hold the cheaper card. Both keep everyone warm, and **Cut the waste** then gets to £67.45. In 43 of 150 random halls a larger timer cost more than a smaller one, at worst by 25%.
- **Editing a booking and ticking more days adds bookings, and leaves the old ones.** Add a pre-school on Mon, Tue and Thu, 09:00–12:00, at 16°. Edit Monday's, tick Tue and Thu, and make it 13:00–16:00. There are now five bookings, and the two old mornings are still heated: £41.43 in place of £31.13. The form doesn't say so.
- **Start over promises more than holds.** It says "Undo brings it back until you leave the page". But any change in a second tab, even of the weather, ends that, and the old hall is lost. README.md gives this limit on undo, and the dialog doesn't.
- **A cut leaves less for a colder week.** On the example, warm up the toddler group, and then make night and day 2° colder. Two bookings are cold, or four if the waste was cut first. They're listed once the weather is changed.

### What I tried

All of it was on the built page, in Chromium, with touch emulated for the phone.

- 210 random halls whose rooms had up to three warm-ups, through 886 steps that included 84 cuts and 48 presses of **Warm it up.** I ran my own copy of the timer, the fit and the forecast from the settings on the screen. The timer's limits, the cost to the penny, the cold list and a cut's rule on warmth all held, and a second cut found nothing. Each hall was then undone to its start, redone and reloaded.
- Up to 168 bookings that were all cold, on a timer with 20 switch times. No change took a second.
- Storage that's full or blocked, which is reported, a save from before there were locks, and going Back to a page after another tab had changed the hall.
- Sorting, scrolling and printing a long list of bookings, bad numbers and half an emoji in the forms, the slider's ends, and Ctrl+Z after the focused button has gone.
