dl { display: grid; grid-template-columns: 1fr; gap: 6px; margin: 0 0 8px }
dl div { display: grid; grid-template-columns: 44px 1fr auto; align-items: center; gap: 10px; color: var(--faint-ink) }
dl div:last-child { color: var(--ink) }
dt { color: var(--muted-foreground); font-size: 12.5px }
dd { margin: 0 }
.period { font-size: 20px; font-weight: 700 }
svg { display: block; width: 100%; height: 34px }
path { fill: none; stroke: currentColor; stroke-width: 1.8; vector-effect: non-scaling-stroke }
