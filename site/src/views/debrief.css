ul { display: grid; gap: 6px; margin: 0; padding: 0; list-style: none }
li { margin: 0 }
.worst li { padding: 8px 10px; border-radius: 6px; background: var(--wash) }
li small { display: block; clear: both; color: var(--muted-foreground) }
.badge { float: right }
h3 { margin: 16px 0 8px; font-size: 15px }
.overlooked { margin-top: 8px; color: var(--over) }
.listed { white-space: nowrap }
.leans { gap: 0 }
.weak { margin: 8px 0 0 }
