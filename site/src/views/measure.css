.between, .cursor { position: absolute; top: 0; bottom: 0; pointer-events: none }
.between { background: color-mix(in srgb, var(--cursor) 5%, transparent) }
.cursor { outline: .5px solid var(--cursor) }
.cursor.away { outline: none; opacity: .55 }
.handle {
  position: absolute; bottom: 100%; left: 0; display: grid; place-content: center; width: 24px; height: 22px;
  border-radius: 0 6px 6px 0; background: var(--cursor); color: var(--sheet); font-size: 12px; font-weight: 700;
  cursor: grab; pointer-events: auto; touch-action: none;
}
.first .handle { left: -24px; border-radius: 6px 0 0 6px }
.measurements { display: flex; flex-wrap: wrap; align-items: center; justify-content: space-between; gap: 8px; margin-top: 6px; padding-top: 8px; border-top: 1px solid var(--rule); break-inside: avoid }
dl { display: flex; flex-wrap: wrap; gap: 2px 24px; margin: 0 }
dl div { display: flex; align-items: baseline; gap: 8px }
dt { color: var(--muted-foreground); font-size: 12.5px }
dd { margin: 0; color: var(--cursor); font-size: 16px; font-weight: 700 }
