# Reviews

## 2027-01-09, of 6545175

Two bugs, both on touch screens. No wrong figure, standing, list or report was found.

### What was tried

- **The built page in Chromium,** by mouse, keys and emulated touch, from 320 to 1,280 px: odd limits and drill numbers, double clicks, double taps and held keys, a typed number finished by another click, Back and reload, sorting, and the cursors, zoom and playback at their ends. No real phone or screen reader was tried.
- **The proved rules, on the page.** In 24 drawn drills, the sensors changed before each of four rounds. The ranking, log, "Still to visit", departments and spans never visited all matched answers worked out outside the page.
- **Drills 1 to 1,500 of each quake,** with four sets of sensors, against the true leans. At 1/200, no span that was really over went unlisted.

### Bugs

1. **Scrolling the page with a finger on the traces moves the playhead, and stops playback.**
   - Input: on a 390 px touch screen, open the page. Put one finger on the traces at about 102 s, and swipe straight up by 160 px, with no sideways movement.
   - Right: the page scrolls, and the tower stays at 32.50 s, or plays on. README.md gives dragging *across* the traces as the way to move in time. They fill most of a phone's width, and a planner has to scroll past them to get to the ranking.
   - Seen: the page scrolls, and the playhead jumps to the finger. The sketch becomes "The tower at 102.00 s", so the instant that was being studied is lost. If the record was playing, it stops. It happened at all four speeds tried.
2. **On a 360 px phone, the page scrolls sideways.**
   - Input: open the page on a 360 px touch screen, and go through case 6 of "Give each critical department one line". The opening page does it too. In a page test, call `open_blank_tab()`, `add_touch_screen()`, `resize(360, 800)` and `visit("/")`, and then `overflows_horizontally(css("html"))` is true.
   - Right: "At 360 px the panel shows all of that, and the page doesn't scroll sideways", as that case says.
   - Seen: the page is 367 px wide, and a swipe moves it 7 px sideways. The "Nankai Trough" button runs off the right edge. It's 367 px wide on a 320 px screen too. The panel itself fits, and so does the page at 375 px, or at 360 px with a mouse. The font was Liberation Sans, and another could give another width.

### For the owner to decide

These follow README.md, but could mislead a planner. The counts are for drills 1 to 1,500, with the sensors as installed.

1. **A department's "≥" figure can be well above its real lean.** In Under Tokyo 685, the Dealing room is "≥ 1/117 est.", and its spans really leaned 1/239 and 1/170. The figure bounds an average that takes in two stories of Lending. You accepted that for a span, whose row says "lower bound on the average", but the panel has no such words. In Under Tokyo, 200 of the 4,500 lines have a "≥" figure above the truth. Should the line say what's bounded?
2. **A department's "≥" figure can be a tenth of its real lean.** In Under Tokyo 350, Settlements is "≥ 1/778 est." and "Can't be ruled out", the mildest figure of the three. Its 6F–7F really leaned 1/81, the worst in the tower, and ranks last. You chose to rank saturated spans by their figure. Should the panel, which is read first, say in words that a sensor saturated?
3. **"Time one sway" can say there's no sway beside a trace that's full of crests.** Open Off Ibaraki 3 and press it: "15F–16F has no whole sway on record near 34.50 s". No sensor saturated, and the lean has a crest about every 0.8 s there, which is quicker than the tower's rhythm. That's the answer at the opening instant of 280 Off Ibaraki drills. Should it say that the swaying is too quick or uneven to time?
4. **"No clear change in its rhythm" can go with heavy damage.** In Under Tokyo 1202 the periods are 2.12 s and 2.17 s, and 16F–17F really leaned 1/101. The note under it does warn of this. It comes with a span really over 1/200 in 67 Under Tokyo drills and 38 Nankai Trough ones.
5. **One quake's answer gives away the weak story of the other two.** After the debrief of Under Tokyo 1202, choosing Nankai Trough keeps the number, and the weak story is 16F–17F again. Should it differ by quake?
6. **A reload in the middle of a drill loses the rounds without asking.** You chose to save nothing, for now. Should it at least ask, as changing the quake does?

## 2027-01-09, a second review, of 0a19a0d

Four bugs: two on paper, one in Help and one in high contrast. No wrong lean, standing, list or report was found. The code hasn't changed since the review above, so its two bugs are still open.

### What was tried

- **Other ways to see the built page in Chromium:** printed to PDF, dark mode, emulated high contrast, a phone on its side, and widths up to 2,560 px with and without touch, before the rounds, after them and with the answer. No real printer, phone or screen reader was tried.
- **Other ways to work it:** Japanese input in both fields, the drill number's spinner, the keyboard's focus through a round and the answer, keys inside the dialogs, pinches in five directions, and 1,500 random clicks, drags and keys. Nothing crashed. The figures still updated after their text was swapped as a browser's translator does it.
- **Speed.** With a sensor on every floor and the processor slowed four times, the record played in real time. 160 changes of quake added under 1 MB.
- **The rhythm's headline and "Time one sway",** at five instants of drills 9,000 to 9,999 of each quake. slow/every_drill.sh passes too.

### Bugs

1. **A printout leaves the quake out of the traces.**
   - Input: print the opening page on A4, portrait or landscape, with background graphics off, which is Chromium's default.
   - Right: the traces as they are on the screen. The spec doesn't mention printing, but the page saves nothing, so that's the only way to keep a drill.
   - Seen: every lane is blank between cursors A and B, from 20 s to 80 s. That's all the shaking, and every crossing of the limit. What's left is flat lines, beside "≥ 500 gal" and "1/144 est.". The playhead is missing too. With background graphics on, the traces are whole.
2. **A portrait printout loses the bottom of the tower.**
   - Input: print the opening page on A4 portrait, with background graphics or without.
   - Right: the whole sketch, with its 21 bars and its key.
   - Seen: the sketch moves to page 2, where the traces' panel covers it below about 8F. That hides the Data center, Settlements, the four bars from 2F to 6F that are over the limit, and the key. In landscape it's whole.
3. **Help says "Click a span anywhere to jump to its peak", and that does nothing in the log or the debrief.**
   - Input: send a team to 5F–6F, and click "5F–6F" in the log. Show the answer, and click it among the worst three, as the weak story, and among the visited spans.
   - Right: the tower goes to 34.64 s and the lean's trace to 5F–6F, or else Help says where a click works.
   - Seen: the tower stays at 32.50 s, and the trace on 12F–13F. The spans never visited don't respond either. Those in "Still to visit" look like the log's, and do jump.
4. **In high contrast, the playhead can't be seen.**
   - Input: turn on forced colors (`forced-colors: active`, as Windows's contrast themes do), and click the traces at 90 s.
   - Right: a line at 90 s, since that's what ties the sketch to the traces.
   - Seen: the playhead is the color of the paper, and shows only as a nick in each trace. The key's dots for "Sensor" and "Saturated" are gone too.

For whoever fixes the first review's bug 1: scrolling with a finger that lands on the slider under the sketch also moves the playhead (32.50 s became 85.12 s), and one on the zoom's slider zooms. That may be just how Chromium's sliders work.

### For the owner to decide

1. **The rhythm's percentage can disagree with the periods under it.** The opening page says "10% longer" over 2.14 s and 2.34 s, which is 9.3%. Under Tokyo 12 shows the same two periods, and says "9% longer". Under Tokyo 9120 is "3% longer" for 2.14 s and 2.19 s, while 1202 has "No clear change" for 2.12 s and 2.17 s. It differed in 316 of the 1,882 drills that had slowed. Should it go by the figures as shown, as the notice of "Time one sway" does?
2. **"Time one sway" doesn't say when a saturated sensor is why it failed.** In Under Tokyo 1, it says "15F–16F has no whole sway on record near 30.34 s. Choose another time or span", and it says the same of 72 s, since that span's record has ended. It fails at the opening instant of 318 in 1,000 Under Tokyo drills, and in 306 of those the span had saturated. Should it give the reason?
3. **A notice can outlive its sway, or cover it.** In Under Tokyo 3, press "Time one sway", and within five seconds time another at 72 s. That gives a good 2.20 s, with "This sway is far from the tower's own rhythm" still showing. In a window of 1,920 by 1,080 px, the notice lands on the button, and stays while the pointer rests there. On a phone it can cover the time that was measured. Should it sit beside that time instead?
