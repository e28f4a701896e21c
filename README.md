# How the Building Swayed

A drill for a Japanese bank's contingency planners: after a quake, which floors do you inspect first? The page simulates a 20-story tower, records it with imperfect sensors, and works only from those records. It runs in the browser with no server, and saves nothing. It's written in Stet, whose pages are experimental.

    stet run --watch    # serves the page, and needs Node 22.15 or later
    stet test           # some of the tests need Chromium
    stet prove

## Using it

1. Choose a quake and a drill number, and enter a lean limit. A number always gives the same records, and hides one weak story.
2. Drag across the traces, or press Play, to bend the tower. The tabs show the recorded shaking, and the movement with its drift and without. Zoom with the slider, a pinch or Ctrl-scroll.
3. Drag cursors A and B to measure time and peak shaking. "Time one sway" puts them on two crests of the chosen span's lean.
4. Tick three spans in the ranking to send your teams, and then see what really happened.
5. Open Sensors to record the same quake with more sensors, or better ones.

## The rules that it keeps

A span is the story between two neighboring floors. The proofs below are about the functions in site/src/rules. That the page draws their answers is only tested.

| Rule | Proved | Only tested |
|-|-|-|
| Lean comes from two floors at the same instant | Each lean is the difference between the movements of the nearest sensors below and above at one instant, over the height between them. A span's peak is the largest of those. | The floors' heights, and deriving movement without drift. In nine drills with a sensor on every floor, each peak is within 8% plus 1/4000 of the simulation's own. |
| A span without its own sensors is an estimate | A reading is an estimate just when its floor or its ceiling has no sensor, and its figure then ends in "est." | The table's Basis column, and the hollow bars. |
| A saturated reading is a lower bound | A lean is labeled a lower bound just when one of its two sensors saturated, and a peak of shaking just when it covers a saturated sample. The figure then begins with "≥". A recording has no movement from its first saturated sample on. | That such a lean doesn't overstate the true one by more than the error above. |
| Every span over the limit is listed | If the sensors around a span were out of line by more than the limit at any instant before either saturated, that span is in the list. A lower bound that isn't over is "Can't be ruled out". The ranking has all 21 spans, in the order of their figures. | Reading the limit that's typed. |
| The page never declares the building safe | Nothing. | Each kind of quake is shown at three limits, and the page is searched for reassuring words. |

It's also proved that a sensor's peak shaking is its largest sample in the time that's asked for, that the zoom stays inside the record, and that a plan has at most three teams. The simulation, the rhythm, the sketch, timing one sway and the debrief are only tested. The proofs assume that the functions return.

## Decisions and limits

- **A saturated sensor's movement stops where it saturates.** Integrating a clipped record can give too much as easily as too little, so going on wouldn't give a lower bound. The bound can therefore be far below the true peak.
- **An estimate is the average between two sensors,** so the spans between them share a figure and a rank, and one of them may really be over the limit when the average isn't. The debrief names those. Where an estimate is also a lower bound, it's a bound on that average.
- **A measured span can really be over the limit and go unlisted.** The list goes by the readings, and a reading can be low by 8% plus 0.33 mm. At a limit of 1/200, a measured span that really leaned 1/180 or more is always listed, and one between the two may not be. In Under Tokyo drill 92, with every floor at ±2000 gal, 3F–4F reads 1/202 and really leaned 1/191. Help warns of this, and the debrief names such spans.
- **A lean that equals the limit isn't over it.** The N of 1/N is rounded down, so the figure always agrees with the list.
- **The rhythm** is fitted to ten seconds of the roof's and the basement's records at a time. It has gaps where the fit is poor or a sensor saturated. "Before" and "after" are the medians of the first and last 20 seconds, and a change that rounds to under 3% isn't called one.
- The tower sways in one direction, never twists and keeps no permanent tilt. The quakes are made up, and only named after real places. This is for rehearsal, and not for assessing a real building.

## The code

In site/src, `rules/` analyzes records, `drill/` makes them up and holds the answer, `state/` has the page's vars, and `views/` draws them.

The page uses Stet's look, data_table, gestures, range_slider, tabs, dialog, toasts, shortcuts and icons. It leaves out zoomable, which scales a picture both ways, where the traces zoom only in time and are plotted afresh. It leaves out panes, since the sketch has a fixed shape and the page scrolls, and tooltips, since the terms are explained in Help, where a finger can reach them too.
