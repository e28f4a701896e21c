/* The headline changes its length at each key of the limit, so it wraps beside that field and doesn't push it away. */
.panel.findings > header { align-items: start }
h2 { flex: 1 1 14em; padding-top: 3px }

.alarming { color: var(--over) }
.spans { display: flex; flex-wrap: wrap; align-items: center; gap: 4px; margin-bottom: 6px; color: var(--tone); font-size: 12.5px }
.spans strong { margin-right: 4px }
.furthest { margin: 0 0 8px }
.refusal { width: 100%; max-width: none; margin: 0; color: var(--over); text-align: right }
