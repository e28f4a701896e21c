# How the Building Swayed

A drill for a Japanese bank's contingency planners: after a quake, which floors do you inspect first? The page simulates a 20-story tower, records it with imperfect sensors, and works only from those records. It runs in the browser with no server, and saves nothing. It's written in Stet, whose pages are experimental.

    stet run --watch    # serves the page, and needs Node 22.15 or later
    stet test --scripts # some of the tests need Chromium
    stet prove

## Using it

1. Choose a quake and a drill number, and enter a lean limit. A number always gives the same records, and hides one weak story.
2. Drag across the traces, or press Play, to bend the tower. P plays or pauses, once for each press, however long it's held. The tabs show the recorded shaking, and the movement with its drift and without. The figures in gal are the peaks of shaking on all three. Zoom with the slider, a pinch or Ctrl-scroll, and pan with Shift-drag. A swipe that scrolls the page changes nothing else.
3. Drag cursors A and B to measure time and peak shaking. "Time one sway" puts them on two crests of the chosen span's lean, if it has a sway within five seconds of the playhead. A notice says when that sway is under 90% of the shorter of the rhythm's "Before" and "After", or over 110% of the longer, going by the figures as shown.
4. Tick one to three spans in the ranking, press "Send teams", and read their reports. After up to four rounds, see what really happened.
5. Open Sensors to record the same quake with more sensors, or better ones.
6. Print the page to keep a drill. It comes out the same with background graphics on or off, apart from the paper's tint. On A4 either way up, the sketch is whole on one sheet, and no panel covers another. Any notices are printed at the top, and an open dialog at the end.

## Rounds and reports

- **The four rounds report at 30, 60, 90 and 120 min,** and can't be undone. No span is visited twice. The answer can be shown once a round has been sent, which ends the drill and drops any unsent ticks.
- **A report goes by the span's true peak lean,** whatever the limit and the sensors. It's Severe over 1/100, Heavy over 1/150, Moderate over 1/200, Light over 1/300, and otherwise "No damage seen, but finishes can hide it". Equal isn't over.
- **A report is "Worse than it read"** when it's graver than the span's present figure would give, even if that's an estimate or a lower bound.
- **The log** has the earliest round first, and the lower span first within a round. The ranking and the sketch mark visited spans in words. Reports change no figure, rank, standing, headline or list of findings.
- **"Still to visit"** has every unvisited span that's over the limit or can't be ruled out, so each such span has a report or a place there, and never both. Critical spans (Data center, Settlements and Dealing room) come first, and otherwise it follows the ranking.
- **A span in the log, the debrief or "Still to visit" is a button,** which brings the sketch into view at the peak that the present sensors recorded, even once the answer is shown. It changes no tick, report, figure or list. A ticked span under "Your teams", and one in the findings' sentence or a notice, isn't a button, and Help doesn't say that it is.
- **Until the answer is shown, the page tells nothing beyond the records,** except the reports. The debrief then gives each visited span's true lean, when each of the worst three was reached, the weak story, and the spans that were really over the limit and never visited, worst first.
- **Changing the limit or the sensors keeps the rounds and reports.** Another quake or number clears them, and asks first from the first round until the answer is shown. "Next drill" doesn't ask.

## Critical departments

The panel at the top has one line each for the Data center (4F–6F), Settlements (6F–8F) and the Dealing room (11F–13F), always in that order. Each has two spans.

- **The figure is the further of the two spans' leans.** It has "est." if either span is an estimate, and "≥" if either is a lower bound.
- **The standing is the graver of the two spans' standings,** so it's "Not seen over" only when both are.
- **The line ends in "Not visited",** or else in how many of its spans have a report, and the gravest of those in its full words. A tick that hasn't been sent doesn't count. Within a drill, that report never gets milder.
- **The lines follow the present drill, limit, sensors and rounds.** They're there before the first round, and showing the answer leaves them as they were.
- **The panel changes nothing else on the page,** and gives no advice on moving.

## The rules that it keeps

A span is the story between two neighboring floors. **The proofs begin at each sensor's movement and the simulation's true leans, and end at the lists and figures that are handed to the screen.** So for every rule below, two things are only tested: that the movement is true to the tower (see "How close the readings are"), and that the page shows the right answer in the right place, for the present drill, limit, sensors and rounds. A proof also says nothing about a calculation that crashes or never ends.

| Rule | Proved | Also only tested |
|-|-|-|
| Lean comes from two floors at the same instant | A lean is how far the nearest sensors below and above were out of line at one instant, over the height between them. A span's figure, 1/N, is its largest lean, with N rounded down. | |
| A span without its own sensors is an estimate | A span is labeled "est." and "Estimate" just when its floor or its ceiling has no sensor. | |
| A saturated reading is a lower bound | A lean is labeled "≥" just when one of its two sensors saturated, and counts only the time before that. On an estimate, it's called a bound on the average. A peak of shaking is labeled "≥" just when it covers a saturated sample. | That the true lean, or for an estimate the true average, is at least that figure, less the error given below. |
| Every span over the limit is listed | A span is listed as over just when its sensors read over the limit before either saturated. Any other is "Can't be ruled out" just when a sensor saturated, or the span would be over if it took their whole shift and that had read low by 8% plus 0.33 mm. The ranking has all 21 spans, in the order of their figures. | That a span which really went over is always on one of the two lists. Reading the limit that's typed. |
| The headline agrees with the lists, and owns up to estimates | It begins with the number of spans that read over the limit, or else the number in doubt. If any are over, it says how many of those are estimates, and how many more can't be ruled out. | That it says nothing else, and leaves out a count of none. |
| A drill has up to four rounds, which can't be undone | A span can be ticked just when one of the three teams is free, it's unvisited, a round is left and the answer is hidden. Sending keeps the earlier reports, adds one for each tick at that round's time, and clears the ticks. Reports are in order of time and then of span, and no span has two. The answer can be shown just when a round has been sent, and drops any ticks. | That the reports last for the whole drill and are cleared for the next, and that changing the drill asks first. That the log is marked up to be announced, though no real screen reader has been tried. |
| A report goes by the true lean | Its grade is the gravest one whose threshold the span's true peak is over. It's "Worse than it read" just when the figure would get a milder grade. | Each grade's words. |
| Until the answer is shown, the page tells only the records and the reports | A round's reports hold nothing of the truth but the grade of each visited span. The compiler also lets just three parts of the page read the truth: the drill's state, the rounds and the debrief. | That those three don't pass it on. That the debrief appears only once the answer is shown, and never for the next drill. |
| A listed span has a report or is still to visit, and never both | A span is still to visit just when it's over the limit or can't be ruled out, and has no report. Those of the Data center, Settlements and the Dealing room come first, and each group keeps the ranking's order. | |
| A department's line goes by both its spans | Its figure is the further of its two spans' figures, and its standing is the graver of theirs. It's "Over the limit" just when that figure is over. The figure is labeled "est." or "≥" just when either span's is, so one with no label had a sensor on all three floors, and none saturated. With both labels it needn't be a bound on the department, which may have leaned less. | The lines' order and floors, and that they change nothing else on the page. That they fit a phone's width. |
| A department's report never gets milder | A line says "Not visited" just when neither span has a report, and otherwise counts the reports and gives the gravest. A later round never makes that milder, and a tick or the answer doesn't change it. | |
| The page never declares the building or any floor safe, to the eye or to a screen reader | Nothing. | A tour of the page, with Help, Sensors, every kind of report, the debrief and the mildest findings, always finds the caution, and no phrase that isn't in site/src/approved_phrases.txt. Every string in the source, the style sheets and index.html is made of those phrases, or is in approved_strings.txt beside it. That covers the page's own labels for screen readers, and wording that no drill brings up. It doesn't cover pictures, or, outside the tour's visible text, the words of Stet's widgets and those that code builds from names or from other approved strings. |

These smaller rules are proved too:

- A sensor's peak shaking is its largest sample between the cursors, given in gal. The hardest shaken floors are those with the highest peak.
- The zoom stays inside the record, and pointing at the traces picks an instant that's in sight.
- If a sway is timed, it's within five seconds of the playhead. It's called far from the rhythm just when it's beyond the 90% or 110% of "Using it", and never when the rhythm couldn't be compared. Finding a sway at all, and rounding the periods, are only tested.
- Ticking one span changes no other.
- The debrief lists just the spans that really went over and didn't read as over, and just those that really went over and have no report. Their order is only tested.

The simulation, the rhythm and its scale, the sketch, the gestures and the rest of the debrief are only tested. That a record has 6,000 samples, and that the sensors run in order from the basement to the roof, is checked at run time wherever the compiler can't prove it. The proofs are in site/src/rules, and in plan.stet, damage.stet, waiting.stet and departments.stet in site/src/drill.

**The page is held to a plain model** (views/model.tests) in twelve sessions of drawn drills and rounds. The sensors and the limit change before the rounds, after them, and once the answer is shown. Each step reads back the departments' lines, the findings, the table, the bars, the stories' colors, the lean's trace, the peaks of shaking, the log, the marks, "Still to visit" and the debrief. It also checks that the spans' names are buttons, and each session clicks a span in each list beside the ranking. The sessions come from fixed seeds, and don't zoom, move the cursors or leave a drill that's under way, which other tests do in one drill.

**Paper, touch and widths are only tested,** in Chromium, with no real printer or phone.

- site/test/print.test.mjs prints twelve drawn drills to PDF on A4, either way up. Every word and trace on the screen has to be whole on the paper, no panel may cover another, and background graphics may change nothing but the paper's tint. The bars, the cursors, the playhead and the rhythm's dots are checked in the opening drill.
- Drawn swipes that scroll the page have to change nothing on it, and taps and sideways drags have to move the tower.
- Nothing runs off the side at fifteen widths from 320 to 1,920 px, with touch or without, in any dialog or with the answer. With a wider font, the ranking may scroll sideways inside its panel.

## How close the readings are

This is tested against the simulation's own answer, and not proved. `stet test` tries drawn drills and the hardest ones. slow/every_drill.sh tries all 29,997, with every pair of sensors at every range.

- **A span that really went over the limit** is listed as over or as "Can't be ruled out", whatever the limit.
- **A measured lean** is within 8% plus 0.33 mm of the true one. The 0.33 mm matters for the smallest leans, which can read half as much again. In Off Ibaraki drill 11, B1–1F leaned 0.76 mm and reads 42% high, because the sensors' zeros wander.
- **An estimate** is within 10% plus 0.33 mm of the true average between its sensors.
- **A lower bound** is no further than that above the true peak, which for an estimate is the average's. Nor is it further than that below what had happened until a tenth of a second before a sensor saturated.
- **The rhythm's "before" and "after" are within 2% of the tower's true periods.** Each dot is between those two, give or take 5%.
- **The drift filter suits these sensors, and no others.** It needs a record that begins at rest and a zero that creeps slowly, and tests check that the drills have both. A sway of 10.13 cm that's there from the first sample, on a creep 300 times as fast, reads 16.78 cm after 80 s and is right after 200 s. On that creep alone it would be about 4% high.

## Decisions and limits

- **A saturated sensor's movement stops where it saturates.** Integrating a clipped record can give too much as easily as too little, so going on wouldn't give a lower bound. The bound can therefore be far below the true peak.
- **The shading after a sensor saturated never has its label cut off.** Where "Unknown after the sensor saturated" has no room, it says "Unknown", and where that has none, nothing. That's tested from 320 to 1,280 px, at five zooms. A printout's lanes are narrow, so it has the whole label in a key under them too.
- **An estimate is the average between two sensors,** so the spans between them share a figure and a rank. Any one of them may have taken the whole shift, so an estimate of 1/799 over four stories can't be ruled out at a limit of 1/200.
- **A figure with "≥" is the reading until a sensor saturated, with no error taken off.** On an estimate it bounds only the average, as its basis and Help say. In Under Tokyo 685, 12F–13F reads "≥ 1/117 est." and really leaned 1/170. A measured one has the same error as any other reading.
- **A saturated span ranks by its figure,** though that can put the span that really leaned furthest below tenth place, as in Under Tokyo 8. In 400 Under Tokyo drills, ranking saturated spans first cut the top three's reach from 1.6 of the worst three to about 1.1.
- **The headline says what the records read,** as in "12 spans read over 1/200 (11 estimated), and 7 more can't be ruled out". An estimate that's also a lower bound counts as estimated. Spans that are only in doubt aren't split into measured and estimated, there or in "4 spans may have leaned past 1/200".
- **"Can't be ruled out" takes every span that may really be over,** since a missed span costs more than a wasted visit. That puts a few spans in doubt in half of the Off Ibaraki drills, where none is over.
- **A span that reads just under the limit can't be ruled out,** since a reading can be low by 8% plus 0.33 mm. At a limit of 1/200, that's a measured 4 m story that reads from 1/200 to 1/221. The debrief names the spans that really went over and didn't read so.
- **A department's figure can have a label that its furthest span lacks.** In Under Tokyo 25, 11F–12F is measured at 1/119 and 12F–13F reads "≥ 1/352 est.", so the Dealing room is "≥ 1/119 est." A bare "1/119" would pass for the whole department's measured peak, though its other span may have leaned further. For the same reason, the standing can come from the span that reads less.
- **A department's "≥ … est." can be well above or below its real lean,** and its line has no more words about that. In Under Tokyo 685 the Dealing room is "≥ 1/117 est." and really leaned 1/170, and in 350 Settlements is "≥ 1/778 est." and really leaned 1/81.
- **A lean that equals the limit isn't over it.** The N of 1/N is rounded down, so the figure always agrees with the list.
- **The rhythm** is fitted to ten seconds of the roof's and the basement's records at a time. It has gaps where the fit is poor, as it often is when the main shaking begins, or a sensor saturated. "Before" and "after" are the medians of the first and last 20 seconds, and a change that rounds to under 3% isn't called one.
- **The rhythm's percentage goes by the unrounded periods,** so it can differ from what the two figures under it give. "No clear change" can go with heavy damage, as in Under Tokyo 1202, where 16F–17F really leaned 1/101.
- **"Time one sway" gives no reason when it finds no sway,** such as a saturated sensor or swaying that's too quick. Its notices come in the window's corner for five seconds, so they can outlast the sway that they're about, or cover the button or the measured time.
- **The rhythm's scale** marks two periods, in whole tenths of a second, which take in every dot. They're at least 0.3 s apart, so that noise doesn't look like a change.
- **The ranking gives a whole report under the span's standing,** since a phone has no room for another column. The sketch has room for only a word or two, so its mildest mark is "None seen", and its key says that finishes can hide damage.
- **"Still to visit" stays after the fourth round and the answer,** and goes on following the limit and the sensors.
- **The weak story is the one that was built soft,** which needn't be among those that leaned furthest. A drill number has the same one in all three quakes, so one debrief gives it away for the other two.
- **A finger on the traces moves the tower once it has gone over 16 px sideways,** and further sideways than up or down, or else when it's lifted within 16 px of where it landed. Until then the browser may take it for scrolling. A pen is treated as a finger.
- **A finger that lands on a slider may move it,** even if it goes on to scroll the page.
- **High contrast can hide the playhead and the key's dots.**
- **A typed drill number takes effect on Enter, or on leaving the field.** If that's by a click on the findings, the ranking or the teams, the click lands first, in the drill that was in sight. If a drill is under way, the question comes at once instead.
- **The error in leans of about a millimeter stays,** as "How close the readings are" gives it.
- **A printout's ranking drops columns, as in a narrow window.** The masthead and the panels print in color, even with background graphics off. With many sensors, the traces run on to a second sheet in landscape, which has their time axis.
- **The page saves nothing, for now.** A reload forgets the rounds, the limit and the sensors, without asking.
- The tower sways in one direction, never twists and keeps no permanent tilt. The quakes are made up, and only named after real places. This is for rehearsal, and not for assessing a real building.

## The code

In site/src, `rules/` analyzes records, `drill/` makes them up and holds the answer and the rounds, `state/` has the page's vars, and `views/` draws them.

The page uses Stet's look, data_table, gestures, range_slider, tabs, dialog, toasts, shortcuts and icons. It leaves out zoomable, which scales a picture both ways, where the traces zoom only in time and are plotted afresh. It leaves out panes, since the sketch has a fixed shape and the page scrolls, and tooltips, since the terms are explained in Help, where a finger can reach them too. The critical departments are a plain list and not a data_table, since their three lines have a fixed order and no headings.
