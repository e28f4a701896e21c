.standing { color: var(--tone); font-weight: 600; white-space: nowrap }
.span-name { display: flex; flex-direction: row-reverse; align-items: center; gap: 0 6px }
.report { display: flex; align-items: start; gap: 4px; width: fit-content; max-width: 170px; margin: 2px 0 0; padding: 1px 5px; border: 1px solid var(--foreground); border-radius: 4px; background: var(--mark); color: var(--mark-ink); font-size: 11.5px; line-height: 1.3; white-space: normal }
.report :global(svg) { flex: none; width: 13px; height: 15px }
.ranking :global(td), .ranking :global(th) { height: auto; padding: 6px 8px; font-size: 13px; white-space: nowrap }
.ranking :global(tr:has(:checked)) { --row-background: var(--wash) }

/* The longest basis wraps, or it would push the standing out of sight. A span's name doesn't wrap in its place. */
@media (min-width: 761px) {
  .ranking :global(td:nth-child(7)) { white-space: normal }
  .span-name :global(.link) { white-space: nowrap }
}

/* A narrow window drops the time and the sensors, and a phone the use and the basis too. The lean still carries its own label. */
@media (max-width: 1240px) {
  .ranking :global(:is(td, th):is(:nth-child(6), :nth-child(8))) { display: none }
}

/* The table is at its tightest beside the teams' panel, and on a phone. */
@media (max-width: 1120px) {
  .ranking :global(td), .ranking :global(th) { padding-inline: 5px }
  .ranking :global(td:nth-child(4)) { white-space: normal }
  .span-name { flex-direction: column; align-items: end }
}

@media (max-width: 760px) {
  .ranking :global(:is(td, th):is(:nth-child(4), :nth-child(7))) { display: none }
  .ranking :global(td), .ranking :global(th) { padding-inline: 4px; font-size: 12px }
  .standing { white-space: normal }
  .report :global(svg) { display: none }
}

@media (max-width: 350px) {
  .ranking :global(td), .ranking :global(th) { padding-inline: 2px }
  .ranking :global(td:nth-child(5)) { white-space: normal }
  .span-name :global(.link) { white-space: nowrap }
  .report { padding-inline: 2px }
}
