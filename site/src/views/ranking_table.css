.standing { color: var(--tone); font-weight: 600; white-space: nowrap }
.ranking :global(td), .ranking :global(th) { height: auto; padding: 6px 10px; font-size: 13px; white-space: nowrap }
.ranking { --background: var(--sheet) }
.ranking :global(tr:has(:checked)) { --row-background: var(--wash) }
