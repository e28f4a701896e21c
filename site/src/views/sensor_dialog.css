.floors { display: grid; grid-template-columns: repeat(6, 1fr); gap: 5px }
.floors button { padding-inline: 0 }
.floors button[aria-pressed="true"] { border-color: var(--ink); background: var(--ink); color: var(--sheet) }
select { width: auto }
