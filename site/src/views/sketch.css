svg { display: block; width: 100%; max-width: 480px; margin: auto }
.earth { fill: var(--rule); opacity: .55 }
.at-rest { fill: none; stroke: var(--faint-ink); stroke-dasharray: 2 4; opacity: .7 }
.story { cursor: pointer }
.wall, .penthouse { fill: var(--wash); stroke: var(--ink); stroke-linejoin: round }
.strain { fill: var(--over); stroke: var(--ink) }
.windows { stroke: var(--ink); stroke-dasharray: 8 4; opacity: .4 }
.over .windows { stroke: #fff3dc; opacity: .85 }
.unknown .wall { fill: var(--sheet); stroke: var(--saturated); stroke-dasharray: 3 2 }
.unknown .windows { stroke: var(--saturated); opacity: .2 }
.mark { pointer-events: none }
.mark rect { fill: var(--mark); stroke: var(--foreground) }
.mark text { fill: var(--mark-ink); font-size: 10.5px; font-weight: 700; text-anchor: middle }
.floor { fill: var(--muted-foreground); font-size: 10.5px; text-anchor: end }
.floor.sensed { fill: var(--foreground); font-weight: 700 }
.sensor { fill: var(--ink); stroke: var(--sheet); stroke-width: 1.5 }
.sensor.saturated { fill: var(--saturated) }
.legend { display: flex; flex-wrap: wrap; justify-content: center; gap: 2px 10px; margin: 6px 0 0; padding: 0; font-size: 11px; list-style: none }
.legend li { display: flex; align-items: center; gap: 4px; margin: 0 }
.marks { text-align: center }
.dot { width: 8px; height: 8px; border-radius: 50%; background: var(--ink) }
.dot.saturated { background: var(--saturated) }
.bar { width: 12px; height: 8px; border: 1px solid var(--faint-ink); background: var(--faint-ink) }
.bar.hollow { border-style: dashed; background: none }

/* The slider stands in for the traces when they aren't beside the sketch. */
input { width: 100% }
@media (min-width: 981px) {
  input { display: none }
}
