# How the Building Swayed

A drill for a Japanese bank's contingency planners: after a quake, which floors do you inspect first? The page simulates a 20-story tower, records it with imperfect sensors, and works only from those records. It runs in the browser with no server, and saves nothing. It's written in Stet, whose pages are experimental.

    stet run --watch    # serves the page, and needs Node 22.15 or later
    stet test --scripts # some of the tests need Chromium
    stet prove

## Using it

1. Choose a quake and a drill number, and enter a lean limit. A number always gives the same records, and hides one weak story.
2. Drag across the traces, or press Play, to bend the tower. P plays or pauses, once for each press, however long it's held. The tabs show the recorded shaking, and the movement with its drift and without. The figures in gal are the peaks of shaking on all three. Zoom with the slider, a pinch or Ctrl-scroll, and pan with Shift-drag.
3. Drag cursors A and B to measure time and peak shaking. "Time one sway" puts them on two crests of the chosen span's lean, if it has a sway within five seconds of the playhead. A notice says when that sway is under 90% of the shorter of the rhythm's "Before" and "After", or over 110% of the longer, going by the figures as shown.
4. Tick one to three spans in the ranking, press "Send teams", and read their reports. After up to four rounds, see what really happened.
5. Open Sensors to record the same quake with more sensors, or better ones.

## Rounds and reports

- **The four rounds report at 30, 60, 90 and 120 min,** and can't be undone. No span is visited twice. The answer can be shown once a round has been sent, which ends the drill and drops any unsent ticks.
- **A report goes by the span's true peak lean,** whatever the limit and the sensors. It's Severe over 1/100, Heavy over 1/150, Moderate over 1/200, Light over 1/300, and otherwise "No damage seen, but finishes can hide it". Equal isn't over.
- **A report is "Worse than it read"** when it's graver than the span's present figure would give, even if that's an estimate or a lower bound.
- **The log** has the earliest round first, and the lower span first within a round. The ranking and the sketch mark visited spans in words. Reports change no figure, rank, standing, headline or list of findings.
- **"Still to visit"** has every unvisited span that's over the limit or can't be ruled out, so each such span has a report or a place there, and never both. Critical spans (Data center, Settlements and Dealing room) come first, and otherwise it follows the ranking.
- **Until the answer is shown, the page tells nothing beyond the records,** except the reports. The debrief then gives each visited span's true lean, when each of the worst three was reached, the weak story, and the spans that were really over the limit and never visited, worst first.
- **Changing the limit or the sensors keeps the rounds and reports.** Another quake or number clears them, and asks first from the first round until the answer is shown. "Next drill" doesn't ask.

## Critical departments

The panel at the top has one line each for the Data center (4F–6F), Settlements (6F–8F) and the Dealing room (11F–13F), always in that order. Each has two spans.

- **The figure is the further of the two spans' leans.** It has "est." if either span is an estimate, and "≥" if either is a lower bound.
- **The standing is the graver of the two spans' standings,** so it's "Not seen over" only when both are.
- **The line ends in "Not visited",** or else in how many of its spans have a report, and the gravest of those in its full words. A tick that hasn't been sent doesn't count. Within a drill, that report never gets milder.
- **The lines follow the present drill, limit, sensors and rounds.** They're there before the first round, and showing the answer leaves them as they were.
- **The panel changes nothing else on the page,** and gives no advice on moving.

## The rules that it keeps

A span is the story between two neighboring floors. The proofs are about the functions in site/src/rules, and in plan.stet, damage.stet, waiting.stet and departments.stet in site/src/drill. They assume that those return. **They begin at each sensor's movement and the simulation's true leans, and end at the lists and figures that the views are given.** That the movement is true to the tower, and that the page draws those answers, is only tested.

| Rule | Proved | Only tested |
|-|-|-|
| Lean comes from two floors at the same instant | Each lean is the difference between the movements of the nearest sensors below and above at one instant, over the height between them. A span's peak is the largest of those, and its figure 1/N is that peak, with N rounded down. | Deriving movement without drift. See "How close the readings are". |
| A span without its own sensors is an estimate | A reading is an estimate just when its floor or its ceiling has no sensor. Its figure ends in "est.", and its basis begins with "Estimate", just when it is one. | The hollow bars, and that each view shows the figure with its label. |
| A saturated reading is a lower bound | A lean is labeled a lower bound just when one of its two sensors saturated, and a peak of shaking just when it covers a saturated sample. A figure begins with "≥" just when it's a lower bound, and its basis ends in "bound on the average" just when it's also an estimate. A recording has no movement from its first saturated sample on. | That such a lean doesn't overstate the true one, or for an estimate the true average, by more than the error below. The bars' arrows. |
| Every span over the limit is listed | A span is listed as over just when the sensors around it were out of line by more than the limit, at some instant before either saturated. Any other is "Can't be ruled out" just when one of them saturated, or their furthest shift, with the most that it can read low by, would put that one story over. The ranking has all 21 spans, placed in the order of their figures. | Reading the limit that's typed, for every limit. That no shift reads lower than is allowed for, so that a span that really went over is always on one of the two lists. |
| The headline agrees with the lists, and never counts an estimate as over without saying so | It begins with the number of spans that read over the limit, or else the number in doubt. If any are over, it says how many of those are estimates, saturated or not, and how many more can't be ruled out. | That it says nothing else, and leaves out a count of none. |
| A drill has up to four rounds, which can't be undone | At most three spans are ticked. An unticked span can be ticked just when a team is free, it's unvisited, a round is left and the answer is hidden. Sending clears the ticks, keeps the earlier reports, and adds one for each ticked span at 30 min times the round's number. No span has two, and they're in order of time and then of span. The answer can be shown just when a round has been sent, and leaves no ticks. | The buttons, the log and the marks. Asking before another drill, and keeping the rounds when the limit or the sensors change. That the log is marked up to be announced, though no real screen reader has been tried. |
| A report goes by the true lean | Its grade is the first row that the span's true peak is over. It's worse than it read just when it's graver than the row for the figure's N. | Each grade's words, and that the log compares a report with its own span's figure. |
| Until the answer is shown, the page tells only the records and the reports | A round leaves the same plan in any two towers that have the same damage where the teams went. The compiler also keeps the page's other modules from reading the drill's truth, which package.stet allows to the rounds and the debrief. | That the debrief is drawn only once the answer is shown, and never for the next drill. |
| A listed span has a report or is still to visit, and never both | A span is still to visit just when it's over the limit or can't be ruled out, and has no report. The critical ones come first, and each group keeps the ranking's order. A span is critical just when it's the Data center, Settlements or the Dealing room. | The count, the figures and the "Critical" tags on the page. |
| A department's line goes by both its spans | A department has just the spans that bear its name. Its figure is the further of their two, and is an estimate or a lower bound just when either is. One that's neither has an unsaturated sensor on all three floors. It's "Over the limit" just when either span is, which is just when its figure is over, and "Not seen over" just when both spans are. | The lines' order and floors. That they follow the present drill, limit, sensors and rounds, change nothing else on the page, and fit a phone. |
| A department's report never gets milder | A line says "Not visited" just when neither span has a report, and otherwise counts those that do and gives the gravest. That goes by the reports alone, so a tick or the answer doesn't change it. More reports never make it milder, and a round only adds reports. | That the page keeps the reports for the whole drill, and clears them for the next. |
| The page never declares the building or any floor safe, to the eye or to a screen reader | Nothing. | A tour of the page, with Help, Sensors, every kind of report, the debrief and the mildest findings, always finds the caution, and no phrase that isn't in site/src/approved_phrases.txt. Every string in the source, the style sheets and index.html is made of those phrases, or is in approved_strings.txt beside it. That covers the page's own labels for screen readers, and wording that no drill brings up. It doesn't cover pictures, or, outside the tour's visible text, the words of Stet's widgets and those that code builds from names or from other approved strings. |

It's also proved that a sensor's peak shaking is its largest sample in the time that's asked for, that its figure is that sample in gal, and that the hardest shaken floors are those with the highest peak. The zoom stays inside the record, and pointing at the traces picks an instant that's in sight. A sway that's timed is within five seconds of the playhead, and is called far from the rhythm just when it's beyond that 90% or 110%, and never when the rhythm couldn't be compared. Rounding those periods, and showing the notice, are only tested. A tick changes no other span. The debrief's overlooked spans are just those that really went over and didn't read as over, and those that it calls never visited are just the ones that really went over and have no report. Their order is only tested.

The simulation, the rhythm and its scale, the sketch, finding a sway's crests, the gestures and the rest of the debrief are only tested. That a record has 6,000 samples, and that the sensors run in order from the basement to the roof, is checked at run time wherever the compiler can't prove it.

**The page is held to a plain model** (views/model.tests) in twelve sessions of drawn drills and rounds. The sensors and the limit change before the rounds, after them, and once the answer is shown. Each step reads back the departments' lines, the findings, the table, the bars, the stories' colors, the lean's trace, the peaks of shaking, the log, the marks, "Still to visit" and the debrief. The sessions come from fixed seeds, and don't zoom, move the cursors or leave a drill that's under way, which other tests do in one drill.

## How close the readings are

This is tested against the simulation's own answer, and not proved. `stet test` tries drawn drills and the hardest ones. slow/every_drill.sh tries all 29,997, with every pair of sensors at every range.

- **A span that really went over the limit** is listed as over or as "Can't be ruled out", whatever the limit.
- **A measured lean** is within 8% plus 0.33 mm of the true one. The 0.33 mm matters for the smallest leans, which can read half as much again. In Off Ibaraki drill 11, B1–1F leaned 0.76 mm and reads 42% high, because the sensors' zeros wander.
- **An estimate** is within 10% plus 0.33 mm of the true average between its sensors.
- **A lower bound** is no further than that above the true peak, which for an estimate is the average's. Nor is it further than that below what had happened until a tenth of a second before a sensor saturated.
- **The rhythm's "before" and "after" are within 2% of the tower's true periods.** Each dot is between those two, give or take 5%.
- **The drift filter suits these sensors, and no others.** It needs a record that begins at rest and a zero that creeps slowly, and tests check that the drills have both. A sway of 10.13 cm that's there from the first sample, on a creep 300 times as fast, reads 16.78 cm after 80 s and is right after 200 s. On that creep alone it would be about 4% high.

## Decisions and limits

- **A saturated sensor's movement stops where it saturates.** Integrating a clipped record can give too much as easily as too little, so going on wouldn't give a lower bound. The bound can therefore be far below the true peak.
- **The shading after a sensor saturated never has its label cut off.** Where "Unknown after the sensor saturated" has no room, it says "Unknown", and where that has none, nothing. That's tested from 320 to 1,280 px, at five zooms.
- **An estimate is the average between two sensors,** so the spans between them share a figure and a rank. Any one of them may have taken the whole shift, so an estimate of 1/799 over four stories can't be ruled out at a limit of 1/200.
- **A figure with "≥" is the reading until a sensor saturated, with no error taken off.** On an estimate it bounds only the average, as its basis and Help say. In Under Tokyo 685, 12F–13F reads "≥ 1/117 est." and really leaned 1/170. A measured one has the same error as any other reading.
- **A saturated span ranks by its figure,** though that can put the span that really leaned furthest below tenth place, as in Under Tokyo 8. In 400 Under Tokyo drills, ranking saturated spans first cut the top three's reach from 1.6 of the worst three to about 1.1.
- **The headline says what the records read,** as in "12 spans read over 1/200 (11 estimated), and 7 more can't be ruled out". An estimate that's also a lower bound counts as estimated. Spans that are only in doubt aren't split into measured and estimated, there or in "4 spans may have leaned past 1/200".
- **"Can't be ruled out" takes every span that may really be over,** since a missed span costs more than a wasted visit. That puts a few spans in doubt in half of the Off Ibaraki drills, where none is over.
- **A span that reads just under the limit can't be ruled out,** since a reading can be low by 8% plus 0.33 mm. At a limit of 1/200, that's a measured 4 m story that reads from 1/200 to 1/221. The debrief names the spans that really went over and didn't read so.
- **A department's figure can have a label that its furthest span lacks.** In Under Tokyo 25, 11F–12F is measured at 1/119 and 12F–13F reads "≥ 1/352 est.", so the Dealing room is "≥ 1/119 est." A bare "1/119" would pass for the whole department's measured peak, though its other span may have leaned further. For the same reason, the standing can come from the span that reads less.
- **A lean that equals the limit isn't over it.** The N of 1/N is rounded down, so the figure always agrees with the list.
- **The rhythm** is fitted to ten seconds of the roof's and the basement's records at a time. It has gaps where the fit is poor, as it often is when the main shaking begins, or a sensor saturated. "Before" and "after" are the medians of the first and last 20 seconds, and a change that rounds to under 3% isn't called one.
- **The rhythm's scale** marks two periods, in whole tenths of a second, which take in every dot. They're at least 0.3 s apart, so that noise doesn't look like a change.
- **The ranking gives a whole report under the span's standing,** since a phone has no room for another column. The sketch has room for only a word or two, so its mildest mark is "None seen", and its key says that finishes can hide damage.
- **"Still to visit" stays after the fourth round and the answer,** and goes on following the limit and the sensors.
- **The weak story is the one that was built soft,** which needn't be among those that leaned furthest.
- **A typed drill number takes effect on Enter, or on leaving the field.** If that's by a click on the findings, the ranking or the teams, the click lands first, in the drill that was in sight. If a drill is under way, the question comes at once instead.
- **The error in leans of about a millimeter stays,** as "How close the readings are" gives it.
- **The page saves nothing, for now.** A reload forgets the rounds, the limit and the sensors, without asking.
- The tower sways in one direction, never twists and keeps no permanent tilt. The quakes are made up, and only named after real places. This is for rehearsal, and not for assessing a real building.

## The code

In site/src, `rules/` analyzes records, `drill/` makes them up and holds the answer and the rounds, `state/` has the page's vars, and `views/` draws them.

The page uses Stet's look, data_table, gestures, range_slider, tabs, dialog, toasts, shortcuts and icons. It leaves out zoomable, which scales a picture both ways, where the traces zoom only in time and are plotted afresh. It leaves out panes, since the sketch has a fixed shape and the page scrolls, and tooltips, since the terms are explained in Help, where a finger can reach them too. The critical departments are a plain list and not a data_table, since their three lines have a fixed order and no headings.
