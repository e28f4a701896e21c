.lane { --height: 26px; display: grid; grid-template-columns: var(--name-width) minmax(0, 1fr) var(--figure-width); flex: 1 0 var(--height); min-height: var(--height); font-size: 12px; break-inside: avoid }
.lane.tall { --height: 60px; flex-grow: 1.5; margin-top: 6px; padding-top: 4px; border-top: 1px solid var(--rule) }
.name, .figure { display: grid; align-content: center; line-height: 1.3; white-space: nowrap }
.figure { text-align: right }
.figure.bound { color: var(--saturated); font-weight: 700 }
small { color: var(--muted-foreground); font-size: 11px; font-weight: 400 }
.limit-label { color: var(--over) }
.paper { position: relative }
svg { position: absolute; inset: 1px 0; width: 100%; height: calc(100% - 2px) }
path { fill: none; vector-effect: non-scaling-stroke }
.ink { stroke: var(--ink); stroke-linejoin: round }
.clipped { stroke: #e5a11c; stroke-width: 3; opacity: .7 }
.limit { stroke: var(--over); stroke-dasharray: 4 3 }
.before { stroke: var(--faint-ink); stroke-dasharray: 4 3 }
.lane.rhythm-lane { --height: 76px }
.period-mark { position: absolute; right: 0; left: -4px; height: 1px; translate: 0 -50%; background: color-mix(in srgb, var(--ink) 18%, transparent) }
.period-mark small { position: absolute; right: calc(100% + 3px); line-height: 1; translate: 0 -50%; white-space: nowrap }
.beats { stroke: var(--ink); stroke-width: 4; stroke-linecap: round }
.unknown {
  position: absolute; inset: 2px 0; display: grid; place-content: center; overflow: hidden; container-type: inline-size;
  color: var(--saturated); font-size: 11px; white-space: nowrap;
}
.unknown, .shading-key i { background: repeating-linear-gradient(135deg, #e5a11c30 0 3px, transparent 3px 7px) }
.unknown > span { padding: 0 6px; background: var(--sheet) }

/* A label that's cut off can read "known", so it's shortened or left out first. These widths leave room for a wide font. */
@container (max-width: 21em) {
  .reason { display: none }
}

@container (max-width: 7em) {
  .unknown > span { display: none }
}

.shading-key { display: none; align-items: center; gap: 6px; break-inside: avoid }
.shading-key i { width: 28px; height: 12px }

@media print {
  :global(.lanes):has(.unknown) + .shading-key { display: flex }
}
