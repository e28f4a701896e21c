// Every string in the page's source that isn't made of the phrases in approved_phrases.txt. Before
// you add one, ask whether a planner who saw or heard it could take it to mean that the building is
// safe. A line approves only that whole string, where a # stands for an interpolation.

// Labels for screen readers
Quake
Floors with a sensor
The swaying tower, and the peak leans that the table lists
Instant in the sketch
Traces
Stage
Time
Cursor #
Seconds in sight
First second
Last second
Zoom in
Zoom out
Spans, ranked by lean
Send a team to #

// Wording that the tour doesn't bring up
Enter a drill number from 1 to 9999.
Its rhythm couldn't be compared
The start or the end of the record has no clear sway.
Each sway is now #% shorter
A quake doesn't stiffen a tower, so check the sensors.
a fitted period is finite

// Pieces of the tour's phrases
#F
span
spans
sensor
sensors
# measured, # estimated. # saturated.
# read over 1/###
(# estimated)
# may have leaned past 1/#
Before
After
The tower at #
# Each trace spans ±# #.
cm
Unknown
after the sensor saturated
Period
Unclear
at #
A
B
A to B
Peak shaking between them
# has no whole sway on record near #. Choose another time or span.
Team
Rank
Span
Used for
Peak lean
At
Basis
From sensors
Standing
Play or pause
Put cursor A at the playhead
Put cursor B at the playhead
Show the whole record

// Pieces that the claims in rules/wording.stet look for
ower bound
bound on the average
No span was seen to lean
# may have leaned
# read over 1/#

// Keys and events
p
a
b
i
o
w
ArrowLeft
ArrowDown
ArrowRight
ArrowUp
Home
End
\u{ff0f}
pointerup
mouseup
pointercancel

// The ids of elements and columns, and the kinds of field
top
sketch
#planning
.summary
main:active
.findings:active, .planning:active
orders
#scrubber
team
place
occupant
lean
time
basis
standing
checkbox
number
numeric
range

// Paths and styles
M#
M#,# v#
M#,# v1
#px
auto
stet/look
Iowan Old Style
Palatino Linotype
true

// index.html
<!doctype html>
<html lang="en">
<head>
<meta charset="utf-8">
<meta name="viewport" content="width=device-width, initial-scale=1">
<title>How the Building Swayed</title>
%SCRIPTS%
%STYLES%
</head>
<body></body>
</html>
