# How the Building Swayed

This page is for a Japanese bank's contingency planners, who rehearse deciding which floors to inspect first after an earthquake. It shakes a simulated 20-story tower, records it with imperfect sensors, and works only from those records. You send inspection teams, and then see what really happened.

It's for rehearsal, and not for assessing a real building. The quakes are made up, and only named after real places. The tower sways in one direction, never twists and keeps no permanent tilt. The page never declares the building or any floor safe.

## Rehearse a drill

The page runs in the browser, with no server. It's written in Stet, whose pages are experimental. With Node 22.15 or later, run this, and open the address that it prints:

    stet run --watch

It opens on drill 4 of the quake called Under Tokyo.

1. **Read the headline.** It says "12 spans read over 1/200 (11 estimated), and 7 more can't be ruled out". A *span* is the story between two neighboring floors, such as 5F–6F, and there are 21 from the basement to the roof. A lean of *1/200* is 2 cm sideways in a 4 m story, and a smaller second number is worse. Here 1/200 is the limit, which you can change.
2. **Look at the ranking,** under "Where to look first". 12F–13F, 13F–14F and 14F–15F share first place at "1/144 est." The *est.* marks an estimate: 13F and 14F have no sensors, so all three get the average lean from 12F to 15F. Further down, 20F–Roof reads "≥ 1/497 est." The *≥* marks a lower bound: the roof's sensor *saturated*, or was shaken beyond its range, so the real lean may be far greater.
3. **Send a round of teams.** Tick those first three spans, and press "Send teams". At 30 min, each team reports "Heavy: doors jammed" in the log, and "Still to visit" goes from 19 spans to 16.
4. **Press "Show what really happened".** This is the answer, or debrief. It says "You reached 2 of the 3 that leaned furthest". You missed 5F–6F, in the Data center: "Really 1/139, and read as 1/187 est." It was this drill's weak story, and an average over four stories hid how far it leaned.

At any point, drag across the traces to move the *playhead*, and the sketch shows the tower at that instant. The two *cursors*, A and B, measure time and shaking. Afterward, press "Next drill", or open Sensors to record the same quake with more sensors, or better ones.

## What's proved, and what's only tested

**The proofs begin at each sensor's movement and the simulation's true leans, and end at the lists and figures that are handed to the screen.** So for every rule, it's only tested that the movement is true to the tower, and that the page shows the right answer in the right place, for the present drill, limit, sensors and rounds. A proof also says nothing about a calculation that crashes or never ends.

### Proved

- **A lean comes from two floors at the same instant.** It's how far the nearest sensors below and above were out of line, over the height between them. A span's figure, 1/N, is its largest lean, with N rounded down.
- **Figures carry their labels.** A span is labeled "est." and "Estimate" just when its floor or its ceiling has no sensor. A lean is labeled "≥" just when one of its two sensors saturated, and counts only the time before that. On an estimate, it's called a bound on the average.
- **Every span that reads over the limit is listed.** A span is listed as over just when its sensors read over the limit before either saturated. Any other is "Can't be ruled out" just when the rule under "Reading the findings" says so. The ranking has all 21 spans, in the order of their figures. Reading the limit that's typed is only tested.
- **The headline agrees with the lists.** It begins with the number of spans that read over the limit, or else the number in doubt. If any are over, it says how many of those are estimates, and how many more can't be ruled out. It's only tested that it says nothing else, and leaves out a count of none.
- **A drill has up to four rounds, which can't be undone.** A span can be ticked just when one of the three teams is free, it's unvisited, a round is left and the answer is hidden. Ticking it changes no other. Sending keeps the earlier reports, adds one for each tick at that round's time, and clears the ticks. Reports are in order of time and then of span, and no span has two. The answer can be shown just when a round has been sent, and drops any ticks. It's only tested that reports last for the whole drill and are cleared for the next, and that changing the drill asks first.
- **A report goes by the true lean.** Its grade, and whether it's "Worse than it read", are as "Sending teams" gives them. Each grade's words are only tested.
- **A round's reports hold nothing of the truth but each visited span's grade.** The compiler also lets just three parts of the page read the truth: the drill's state, the rounds and the debrief. It's only tested that they don't pass it on, and that the debrief appears only once the answer is shown, and never for the next drill.
- **A listed span has a report or is still to visit, and never both.** "Still to visit" has just the spans that "Sending teams" gives, in that order.
- **A department's line goes by both its spans.** Its figure, labels, standing and report are as "Checking the critical departments" gives them. A later round never makes that report milder, and a tick or the answer doesn't change it. It's only tested that the lines have the right order and floors, change nothing else, and fit a phone.
- **The debrief lists just the right spans:** those that really went over and didn't read as over, and those that really went over and have no report. Their order is only tested.
- **A sensor's peak shaking is its largest sample between the cursors,** given in gal (cm/s²). It's labeled "≥" just when it covers a saturated sample. The hardest shaken floors are those with the highest peak.
- **The zoom stays inside the record,** and pointing at the traces picks an instant that's in sight.
- **A sway that's timed is within five seconds of the playhead.** It's called far from the rhythm just when "Measuring the sway" says so. Finding a sway at all, and rounding the periods, are only tested.

That a record has 6,000 samples, and that the sensors run in order from the basement to the roof, is checked at run time wherever the compiler can't prove it.

### Only tested

The simulation, the rhythm and its scale, the sketch, the gestures and the rest of the debrief are only tested, and so is everything below.

**The readings are close to the simulation's own answer.** `stet test` tries the hardest drills, and some that are drawn at random. slow/every_drill.sh tries all 29,997, with every pair of sensors at every range.

- A span that really went over the limit is listed as over or as "Can't be ruled out", whatever the limit.
- A measured lean is within 8% plus 0.33 mm of the true one. So the smallest leans can read half as much again. In Off Ibaraki 11, B1–1F leaned 0.76 mm and reads 42% high, because the sensors' zeros wander.
- An estimate is within 10% plus 0.33 mm of the true average between its sensors.
- A lower bound is no further than that above the true peak, which for an estimate is the average's. Nor is it further than that below what had happened until a tenth of a second before a sensor saturated.
- The rhythm's "Before" and "After" are within 2% of the tower's true periods. Each dot is between those two, give or take 5%.

**The page never declares anything safe, to the eye or to a screen reader.** A tour takes in Help, Sensors, every kind of report, the debrief and the mildest findings. It always finds the caution that records can't show the building is safe, and no phrase that isn't in site/src/approved_phrases.txt. Every string in the source, the style sheets and index.html is made of those phrases, or is in approved_strings.txt beside it. That covers the page's own labels for screen readers, and wording that no drill brings up. It doesn't cover pictures. Outside the tour's visible text, it also misses the words of Stet's widgets, and those that code builds from names or from other approved strings.

**The page agrees with a plain model** in twelve sessions of drawn drills and rounds, from fixed seeds. The sensors and the limit change before the rounds, after them and with the answer. Each step reads back the departments, findings, ranking, bars, stories' colors, marks, lean's trace, peaks of shaking, log, "Still to visit" and debrief, and checks that the spans' names are buttons. Each session clicks a span in each list beside the ranking. Zooming, moving the cursors and leaving a drill that's under way are tested in just one drill.

**Paper, touch and widths are tested in Chromium,** with no real printer, phone or pen. The log is marked up to be announced, but no real screen reader has been tried.

- Twelve drawn drills are printed to PDF on A4, either way up. Every word and trace has to be whole, no panel may cover another, and background graphics may change only the paper's tint. The bars, cursors, playhead and rhythm's dots are checked in the opening drill.
- Drawn swipes that scroll have to change nothing else, and taps and sideways drags have to move the tower. A pen is tried with one tap.
- Nothing runs off the side at fifteen widths from 320 to 1,920 px, with touch or without, in any dialog or with the answer. The shading's label is checked from 320 to 1,280 px, at five zooms.

## Rules and limits

### Choosing a drill

- A quake and a drill number always give the same records, and hide one weak story. That story was built soft, and needn't be among those that leaned furthest. A number has the same one in all three quakes, so one debrief gives it away for the other two.
- A typed number takes effect on Enter, or on leaving the field. If that's by a click on the findings, the ranking or the teams, the click lands first, in the drill that was in sight. If a drill is under way, the question below comes at once instead.
- Another quake or number clears the rounds and reports. From the first round until the answer is shown, the page asks first. "Next drill" doesn't ask. Changing the limit or the sensors keeps the rounds and reports.
- The page saves nothing. A reload forgets the rounds, the limit and the sensors, without asking.

### Reading the findings

- Each span's *standing* is "Over the limit", "Can't be ruled out" or "Not seen over". A lean that equals the limit isn't over it, and rounding N down makes the figure agree with the list.
- "Can't be ruled out" takes every other span that may really be over, since a missed span costs more than a wasted visit. That's when a sensor saturated, or when the span would be over if it took its sensors' whole shift and that had read low by 8% plus 0.33 mm. At a limit of 1/200, it takes a measured 4 m story that reads from 1/200 to 1/221, and an estimate of 1/799 over four stories. So a few spans are in doubt in half of the Off Ibaraki drills, where none is over.
- An estimate is the average between two sensors, so the spans between them share a figure and a rank.
- A figure with "≥" stops where a sensor saturated, since integrating a clipped record can give too much as easily as too little. It can be far below the true peak, and has the same error as any other reading, with none taken off. On an estimate it bounds only the average. In Under Tokyo 685, 12F–13F reads "≥ 1/117 est." and really leaned 1/170.
- A saturated span ranks by its figure, though that can put the span that really leaned furthest below tenth place, as in Under Tokyo 8. In 400 Under Tokyo drills, ranking saturated spans first cut the top three's reach from 1.6 of the worst three to about 1.1.
- The headline says what the records read. An estimate that's also a lower bound counts as estimated. Spans in doubt aren't split into measured and estimated, even when they're all there is, as in "4 spans may have leaned past 1/200".

### Checking the critical departments

- The top panel has one line each for the Data center (4F–6F), Settlements (6F–8F) and the Dealing room (11F–13F), always in that order. Each has two spans. The lines follow the present drill, limit, sensors and rounds, from before the first round. Showing the answer doesn't change them. The panel changes nothing else, and gives no advice on moving.
- The figure is the further of the two spans' leans. It has "est." or "≥" just when either span does, so one with no label had a sensor on all three floors, and none saturated. In Under Tokyo 25, 11F–12F is measured at 1/119 and 12F–13F reads "≥ 1/352 est.", so the Dealing room is "≥ 1/119 est."
- A figure with both labels can be well above or below the real lean, and the line doesn't say so. In Under Tokyo 685 the Dealing room is "≥ 1/117 est." and really leaned 1/170. In 350, Settlements is "≥ 1/778 est." and really leaned 1/81.
- The standing is the graver of the two spans' standings, which can come from the span that reads less. It's "Over the limit" just when the figure is over, and "Not seen over" only when both spans are.
- The line says "Not visited" just when neither span has a report. Otherwise it counts the reports, and gives the gravest in full. A tick that hasn't been sent doesn't count.

### Replaying the quake

- Drag across the traces, or press Play, to bend the tower. P plays or pauses, once for each press, however long it's held. Zoom with the slider, a pinch or Ctrl-scroll, and pan with Shift-drag.
- The tabs show the recorded shaking, and the movement with its drift and without. On all three, the figures in gal are the peaks of shaking.
- A span's name is a button that goes to the peak that the present sensors recorded, even once the answer is shown. It changes no tick, report, figure or list. In the ranking, the log, the debrief and "Still to visit" it also scrolls to the sketch, and under the headline it doesn't. A ticked span under "Your teams", and one in the findings' sentence or a notice, isn't a button.
- A finger or a pen on the traces moves the tower once it has gone over 16 px sideways, and further sideways than up or down, or else when it's lifted within 16 px of where it landed. A swipe that scrolls the page changes nothing else, though one that begins on a slider may move that.
- A trace is shaded where saturation left it unknown, and its label is never cut off. Where "Unknown after the sensor saturated" has no room, it says "Unknown", or else nothing.
- The drift filter suits these sensors, and no others. It needs a record that begins at rest and a zero that creeps slowly, and tests check that the drills have both. A sway of 10.13 cm that's there from the first sample, on a creep 300 times as fast, reads 16.78 cm after 80 s and is right after 200 s. On that creep alone it would be about 4% high.

### Measuring the sway

- The *rhythm* is the time that the tower itself takes for one sway. It's fitted to ten seconds of the roof's and the basement's records at a time. It has gaps where a sensor saturated or the fit is poor, as it often is when the main shaking begins. "Before" and "After" are the medians of the first and last 20 seconds.
- A change that rounds to under 3% isn't called one. The percentage goes by the unrounded periods, so it can differ from what the two figures under it give. "No clear change" can go with heavy damage, as in Under Tokyo 1202, where 16F–17F really leaned 1/101.
- The rhythm's scale marks two periods, in whole tenths of a second, which take in every dot. They're at least 0.3 s apart, so that noise doesn't look like a change.
- Drag cursors A and B to measure time and peak shaking. "Time one sway" puts them on two crests of the chosen span's lean, if it has a sway within five seconds of the playhead. If it finds none, it gives no reason, such as a saturated sensor or swaying that's too quick.
- A notice calls that sway far from the rhythm when it's under 90% of the shorter of "Before" and "After", or over 110% of the longer, going by the figures as shown. It never does if the rhythm couldn't be compared. Notices stay in the window's corner for five seconds, so they can outlast their sway, or cover the button or the measured time.

### Sending teams

- A round goes to one to three unvisited spans. The four rounds report at 30, 60, 90 and 120 min, and can't be undone. The log has the earliest round first, and the lower span first within a round.
- A report goes by the span's true peak lean, whatever the limit and the sensors. It's Severe over 1/100, Heavy over 1/150, Moderate over 1/200, Light over 1/300, and otherwise "No damage seen, but finishes can hide it". Equal isn't over.
- A report is "Worse than it read" just when it's graver than the span's present figure would give, even if that's an estimate or a lower bound. Reports change no figure, rank, standing, headline or list of findings.
- The ranking gives a whole report under the span's standing, since a phone has no room for another column. The sketch marks it in a word or two. Its mildest mark is "None seen", and its key says that finishes can hide damage.
- "Still to visit" has every unvisited span that's over the limit or can't be ruled out. The critical departments' spans come first, and each group keeps the ranking's order. It stays after the fourth round and the answer, and goes on following the limit and the sensors.

### Seeing the answer

- Until the answer is shown, the page tells nothing beyond the records and the reports. It can be shown once a round has been sent, which ends the drill and drops any unsent ticks.
- The debrief gives each visited span's true lean, when each of the worst three was reached, and the weak story. It names the spans that really went over the limit and didn't read so. It also lists those that really went over and were never visited, worst first.

### Printing, and other screens

- Print the page to keep a drill. The masthead and the panels print in color, and background graphics change only the paper's tint. On A4 either way up, the sketch is whole on one sheet, and no panel covers another.
- Notices are printed at the top, an open dialog at the end, and the shading's whole label in a key under the traces. The ranking drops columns, as in a narrow window. With many sensors, the traces run on to a second sheet in landscape, which has their time axis.
- With a wide font, the ranking may scroll sideways inside its panel. High contrast can hide the playhead and the key's dots.

## The code

    stet prove
    stet test --scripts   # some of the tests need Chromium

The page is `Page` in site/src/app.stet, and has four folders beside it.

- **rules/** analyzes records, and words the figures. tower.stet has the floor plan, which alone says where each department is. gesture.stet tells a tap from a drag, a pan or a scroll.
- **drill/** makes the records up, and holds the truth. plan.stet runs the rounds, and scoring.stet has the debrief's rules. package.stet says who may read the truth.
- **state/** has the page's vars, and its keys.
- **views/** draws them. span_buttons.stet has the spans' buttons, and drawing.stet has the sketch's measures.

The claims are in rules/ and drill/, beside the code that they're about. Tests are in .tests files, and share the steps in views/steps.tests. The scripts in site/test do what a page test can't, such as printing. views/model.tests, drill/answer_key.tests and the claims spell the rules out for themselves on purpose, so keep them apart from the code that they check. New wording has to go in one of the two approved lists.

The page uses Stet's look, data_table, gestures, range_slider, tabs, dialog, toasts, shortcuts and icons. It leaves out zoomable, since the traces zoom only in time and are plotted afresh. It leaves out panes, since the sketch has a fixed shape and the page scrolls, and tooltips, since Help explains the terms where a finger can reach them. The departments aren't a data_table, since their three lines have a fixed order and no headings.
