@import "stet/look";

@palette { color: #27477a; gray: cool }

/* Indigo ink on paper. Vermilion is kept for the limit, and amber for saturation and doubt. */
:root {
  --font-size: 14px;
  --font-heading: "Iowan Old Style", "Palatino Linotype", Georgia, serif;
  --radius: 6px;
  --paper: light-dark(#f3efe6, #11151d);
  --sheet: light-dark(#fffdf8, #1a202b);
  --background: var(--sheet);
  --rule: light-dark(#ded7c8, #323b4b);
  --ink: light-dark(#1f3a66, #a9c4f0);
  --faint-ink: light-dark(#6b7e9e, #8297ba);
  --wash: light-dark(#e9eef7, #242f43);
  --over: light-dark(#c2361c, #ff8266);
  --saturated: light-dark(#946000, #eab64d);
  --cursor: light-dark(#0b7569, #4fd1bf);
}

body { background: var(--paper); font-variant-numeric: tabular-nums }

main { display: grid; grid-template-columns: minmax(0, 1fr); gap: 12px; max-width: 1560px; margin: auto; padding: 12px 20px 40px }

.summary { display: grid; grid-template-columns: minmax(0, 1fr) 390px; gap: 12px }
.planning { display: grid; grid-template-columns: minmax(0, 1fr) 330px; align-items: start; gap: 12px }
.rounds { display: grid; grid-template-columns: minmax(0, 1fr); align-content: start; gap: 12px }
.workbench { display: grid; grid-template-columns: clamp(380px, 31%, 460px) minmax(0, 1fr); gap: 12px }

.panel { min-width: 0; padding: 12px 16px; border: 1px solid var(--rule); border-radius: 10px; background: var(--sheet) }
.panel h2 { margin: 0; font-size: 20px }
.panel > header { display: flex; flex-wrap: wrap; align-items: center; justify-content: space-between; gap: 6px 16px; margin-bottom: 8px }
.note { margin: 0; color: var(--muted-foreground); font-size: 12.5px }
label.inline { display: flex; align-items: center; gap: 6px; white-space: nowrap }
label.inline input:not([type="checkbox"]) { width: 5.2em }
input:invalid { outline: 2px solid var(--over) }

.standing-over { --tone: var(--over) }
.standing-not_ruled_out { --tone: var(--saturated) }
.standing-not_seen_over { --tone: light-dark(#566988, #93a6c6) }

/* A report's mark darkens with the damage. None is green, which would read as a verdict. */
.damage-none_seen, .damage-light { --mark: var(--sheet); --mark-ink: var(--foreground) }
.damage-moderate { --mark: #f6dfa8; --mark-ink: #2b2110 }
.damage-heavy { --mark: #f2a97e; --mark-ink: #2b1508 }
.damage-severe { --mark: #5c1208; --mark-ink: #fff }

@media (max-width: 980px) {
  .summary, .workbench, .planning { grid-template-columns: minmax(0, 1fr) }
}

@media (max-width: 600px) {
  main { padding-inline: 8px }
  .panel { padding-inline: 10px }
}

/* Without background graphics, a browser paints every background white. That would blank the traces
   between the cursors, and lose the playhead and the key. Only the paper's tint can be spared. */
body > * { print-color-adjust: exact }

/* When a sheet's end pushes something down, Chromium doesn't always make room for it in a grid, and
   the next row then covers it. So whatever stacks up is in plain flow on paper. */
@media print {
  main, .rounds { display: block }
  main > * + *, .rounds > * + * { margin-top: 12px }
  .panel:not(.ranking, .decision), li, tr { break-inside: avoid }
  h2, h3 { break-after: avoid }
}

@media print and (max-width: 980px) {
  .summary, .workbench, .planning { display: block }
  :is(.summary, .workbench, .planning) > * + * { margin-top: 12px }
}

/* Stet's look leaves the notices out. They can't be in the flow, so they get room for three at the top. */
@media print {
  body:has(.toast) { padding-top: 180px }
  .toasts { position: absolute !important; display: grid; width: auto; --toasts-inset: 0 0 auto }
}

/* Stet's look prints an open dialog in place of the page, so this puts it after the page. */
@media print {
  @supports (top: anchor(bottom)) {
    main { anchor-name: --page }
    dialog[open] { position-anchor: --page; top: anchor(bottom) }
    dialog::backdrop { display: none }
  }
}
