.decision { position: sticky; top: 12px; display: grid; align-self: start; gap: 8px }
ul { display: grid; gap: 6px; margin: 0; padding: 0; list-style: none }
li { margin: 0; padding: 8px 10px; border: 1px solid transparent; border-radius: 6px; background: var(--wash) }
li small { display: block; color: var(--muted-foreground) }
.waiting { border: 1px dashed var(--faint-ink); background: none; color: var(--muted-foreground) }
.badge { float: right }
h3 { margin: 8px 0; font-size: 15px }
.overlooked { margin-top: 8px; color: var(--over) }
