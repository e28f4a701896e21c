// Every phrase that the page shows on the tour in never_safe.tests. Before you add one, ask whether
// a planner could take it to mean that the building is safe. A # stands for a number or a floor.
// What the tour doesn't show goes in approved_strings.txt.

// The masthead and the sensors
How the Building Swayed
A drill with made-up records.
A moderate quake at sea, which rattles the tower.
A short, violent jolt from right below the city.
A distant giant, whose slow waves match the tower's own sway.
Off Ibaraki
Under Tokyo
Nankai Trough
Drill no.
Change to
That clears this drill's rounds and reports.
Keep this drill
Start over
Sensors
Help
Record the same quake with other sensors
A span is measured only if it has a sensor on both of its floors. The basement and the roof always have one.
They saturate at
# spans measured, # estimated. # sensors saturated.
# spans measured, # estimated. # sensor saturated.
Every floor
As installed
Done

// The critical departments
Critical departments
Not visited
# of # visited.

// The findings and the rhythm
# spans read over #
# spans read over # (# estimated)
, and # more can't be ruled out
# spans may have leaned past #
No span was seen to lean past #
Lean limit: # in
Enter a whole number from # to #. The limit is still #.
Over the limit
Can't be ruled out
The furthest lean on record is #, at #.
The furthest lean on record is # est., at #.
An estimate is an average, so a single story may have leaned more.
These records say where to look first. They can't show that the building is safe.
Choose where to send your teams
Each sway now takes #% longer
That suggests it lost about #% of its stiffness.
No clear change in its rhythm
Under #% may be noise. One cracked story can hide in that.
Before # s After # s

// The sketch and the traces
The tower at # s
Sway drawn #
Limit #
Peak
Roof
# est.
# gal
# s
Sensor
Saturated
Measured
Estimate
Lower bound
None seen
Light
Moderate
Heavy
Severe
A word on a story is its team's report. Finishes can hide damage where none is seen.
Play
Pause
From the first tremor
Shaking
With drift
Movement
Drag across the traces to bend the tower.
Acceleration, as it was recorded.
Integrated as it is, a sensor's tiny error walks the floor away.
Where each floor was, with the drift removed.
Each trace spans # gal.
Each trace spans # cm.
Peak shaking, A–B
Unknown after the sensor saturated
Lean
overall peak
Rhythm Period # s # s # s at # s
Rhythm Period # s # s Unclear at # s
A B A to B # s
Peak shaking between them # gal
(# floors)
Time one sway
# has no whole sway on record near # s. Choose another time or span.
This sway is far from the tower's own rhythm. Try one where it sways freely, after the strong shaking.

// The ranking
Where to look first
A lean of # is # cm sideways in a # m story. A smaller second number is worse.
Team Rank Span Used for Peak lean At Basis From sensors Standing
Estimate, lower bound on the average
# and #
Not seen over
Vault
Banking hall
Client rooms
Data center
Settlements
Call center
Canteen
Dealing room
Lending
Risk and audit
Executive offices
Machine room

// The teams and the answer
Your teams
Round # of # reports at # min
All # rounds have been sent
Tick one to three spans in the table. A round can't be undone. An estimate is an average over several stories, so it can hide one that did much worse.
Waiting for orders
Send teams
# min
No damage seen, but finishes can hide it
Light: hairline cracks
Moderate: walls cracked
Heavy: doors jammed
Severe: frame damaged
Worse than it read
Critical
Still to visit (#)
No listed span is waiting for a team. That doesn't show that the building is safe.
Show what really happened
You reached # of the # that leaned furthest
Reached at # min
Missed
Really #, and read as #
Really over #, though the records didn't show it:
The weak story is #.
Really over the limit, and never visited
How far the visited spans really leaned
Next drill

// Help
How to read this page
Close
How far one floor was to the side of another at the same instant, over the height between them.
Even a measured lean can be off by #% and a third of a millimeter, so one that's just under the limit may really be over it.
The span lacks a sensor on its floor or its ceiling, so it gets the average lean between the nearest two. It may have leaned more or less than its figure.
A sensor was shaken beyond its range. The lean counts only the time before that, so the real peak may be far higher.
On an estimate, ≥ bounds only the average between its sensors, and not the span itself.
A figure with ≥ has the same error as any other reading, so it can also be too high.
The span didn't read as over the limit, but may be.
A sensor saturated, or the lean is too close to call, or it's an estimate that would be over if one story took the whole shift.
Reports:
A team sees damage, and never a figure. Its report goes by how far the span really leaned, whatever your limit and sensors.
It's Severe over #, Heavy over #, Moderate over # and Light over #. Otherwise the team sees nothing, but finishes can hide damage.
A report changes no figure, rank or standing.
The report is graver than the span's present figure would give, even if that figure is an estimate or a lower bound.
The Data center, Settlements and Dealing room spans, which come first among those still to visit.
Each line takes the further lean, the graver standing and the graver report of its two spans.
Its figure has est. or ≥ if either span's does, since that span may really have leaned further.
Rhythm:
The time that the tower itself takes for one sway. Each dot is fitted to ten seconds, and is left out where the fit is poor or a sensor saturated.
Gal:
An acceleration of # cm/s². Gravity is # gal.
Getting around
Drag across the traces, or use the arrow keys there. Pinch or Ctrl-scroll to zoom, and Shift-drag to pan. To jump to a span's peak, click it in the sketch, or click its name in the ranking, the log of reports, the debrief, Still to visit or the lists under the headline.
Play or pause P
Put cursor A at the playhead A
Put cursor B at the playhead B
Zoom in I
Zoom out O
Show the whole record W
