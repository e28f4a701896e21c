# Reviews

## 2027-01-09, of 6545175

Two bugs, both on touch screens. No wrong figure, standing, list or report was found.

### What was tried

- **The built page in Chromium,** by mouse, keys and emulated touch, from 320 to 1,280 px: odd limits and drill numbers, double clicks, double taps and held keys, a typed number finished by another click, Back and reload, sorting, and the cursors, zoom and playback at their ends. No real phone or screen reader was tried.
- **The proved rules, on the page.** In 24 drawn drills, the sensors changed before each of four rounds. The ranking, log, "Still to visit", departments and spans never visited all matched answers worked out outside the page.
- **Drills 1 to 1,500 of each quake,** with four sets of sensors, against the true leans. At 1/200, no span that was really over went unlisted.

### Bugs

1. **Scrolling the page with a finger on the traces moves the playhead, and stops playback.**
   - Input: on a 390 px touch screen, open the page. Put one finger on the traces at about 102 s, and swipe straight up by 160 px, with no sideways movement.
   - Right: the page scrolls, and the tower stays at 32.50 s, or plays on. README.md gives dragging *across* the traces as the way to move in time. They fill most of a phone's width, and a planner has to scroll past them to get to the ranking.
   - Seen: the page scrolls, and the playhead jumps to the finger. The sketch becomes "The tower at 102.00 s", so the instant that was being studied is lost. If the record was playing, it stops. It happened at all four speeds tried.
2. **On a 360 px phone, the page scrolls sideways.**
   - Input: open the page on a 360 px touch screen, and go through case 6 of "Give each critical department one line". The opening page does it too. In a page test, call `open_blank_tab()`, `add_touch_screen()`, `resize(360, 800)` and `visit("/")`, and then `overflows_horizontally(css("html"))` is true.
   - Right: "At 360 px the panel shows all of that, and the page doesn't scroll sideways", as that case says.
   - Seen: the page is 367 px wide, and a swipe moves it 7 px sideways. The "Nankai Trough" button runs off the right edge. It's 367 px wide on a 320 px screen too. The panel itself fits, and so does the page at 375 px, or at 360 px with a mouse. The font was Liberation Sans, and another could give another width.

### For the owner to decide

These follow README.md, but could mislead a planner. The counts are for drills 1 to 1,500, with the sensors as installed.

1. **A department's "≥" figure can be well above its real lean.** In Under Tokyo 685, the Dealing room is "≥ 1/117 est.", and its spans really leaned 1/239 and 1/170. The figure bounds an average that takes in two stories of Lending. You accepted that for a span, whose row says "lower bound on the average", but the panel has no such words. In Under Tokyo, 200 of the 4,500 lines have a "≥" figure above the truth. Should the line say what's bounded?
2. **A department's "≥" figure can be a tenth of its real lean.** In Under Tokyo 350, Settlements is "≥ 1/778 est." and "Can't be ruled out", the mildest figure of the three. Its 6F–7F really leaned 1/81, the worst in the tower, and ranks last. You chose to rank saturated spans by their figure. Should the panel, which is read first, say in words that a sensor saturated?
3. **"Time one sway" can say there's no sway beside a trace that's full of crests.** Open Off Ibaraki 3 and press it: "15F–16F has no whole sway on record near 34.50 s". No sensor saturated, and the lean has a crest about every 0.8 s there, which is quicker than the tower's rhythm. That's the answer at the opening instant of 280 Off Ibaraki drills. Should it say that the swaying is too quick or uneven to time?
4. **"No clear change in its rhythm" can go with heavy damage.** In Under Tokyo 1202 the periods are 2.12 s and 2.17 s, and 16F–17F really leaned 1/101. The note under it does warn of this. It comes with a span really over 1/200 in 67 Under Tokyo drills and 38 Nankai Trough ones.
5. **One quake's answer gives away the weak story of the other two.** After the debrief of Under Tokyo 1202, choosing Nankai Trough keeps the number, and the weak story is 16F–17F again. Should it differ by quake?
6. **A reload in the middle of a drill loses the rounds without asking.** You chose to save nothing, for now. Should it at least ask, as changing the quake does?
