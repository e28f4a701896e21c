ol { margin: 0 -4px; padding: 0; list-style: none }
li, p { margin: 0 }
button { display: flex; width: 100%; padding: 3px 4px; border-radius: 4px }
button:hover { background: var(--wash) }
