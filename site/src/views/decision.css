.decision { display: grid }
h3 { margin: 10px 0 2px; outline: none; font-size: 15px }
button { margin-top: 8px }
ol, ul { display: grid; gap: 6px; margin: 8px 0 0; padding: 0; list-style: none }
ol:empty { margin: 0 }
li { margin: 0; padding: 6px 10px; border: 1px solid transparent; border-radius: 6px; background: var(--wash) }
li p { margin: 0; font-size: 12.5px }
.waiting { border: 1px dashed var(--faint-ink); background: none; color: var(--muted-foreground) }
.worse { margin-left: 4px; color: var(--over); white-space: nowrap }
