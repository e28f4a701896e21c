text { fill: var(--tone); font-size: 11.5px; text-anchor: end }
.heading { fill: var(--muted-foreground) }
.peak { cursor: pointer }
.band { fill: var(--ink); fill-opacity: 0 }
.peak:hover .band { fill-opacity: .05 }
.peak.chosen .band { fill-opacity: .1 }
.chosen text { font-weight: 700 }
.bar { fill: var(--tone); stroke: var(--tone) }
.bar.estimate { fill-opacity: .16; stroke-dasharray: 3 2 }
.arrow { fill: none; stroke: var(--tone); stroke-width: 1.5 }
.limit { stroke: var(--over); stroke-width: 1.2; pointer-events: none }
.limit-label { fill: var(--over); text-anchor: middle }
