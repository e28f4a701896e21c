.departments { display: flex; flex-wrap: wrap; align-items: start; gap: 4px 40px; grid-column: 1 / -1 }
ul { flex: 1 1 720px; min-width: 0; margin: 0; padding: 0; list-style: none; font-size: 13px }

/* The columns are fixed, so that a standing that changes as the limit is typed doesn't move that field. */
li { display: grid; grid-template-columns: 13em 8em 10em minmax(0, 1fr); gap: 0 8px; margin: 0; padding: 2px 0 }
li + li { border-top: 1px solid var(--rule) }
.standing { color: var(--tone); font-weight: 600 }
.furthest-lean, .standing { white-space: nowrap }

@media (max-width: 700px) {
  li { grid-template-columns: 10em minmax(0, 1fr) auto; padding: 4px 0 }
  .title, .visits { grid-column: span 2 }
}
