/* A chip takes its --tone from the list that it's in. */
.span { padding: 3px 7px; border-radius: 4px; background: color-mix(in srgb, var(--tone) 10%, transparent); color: inherit; font-size: inherit; white-space: nowrap }
.span b { color: var(--foreground) }
.span:hover { background: color-mix(in srgb, var(--tone) 22%, transparent) }

.span-line {
  display: flex; align-items: start; justify-content: space-between; gap: 8px; width: calc(100% + 8px); margin: 0 -4px; padding: 3px 4px;
  border-radius: 4px; font-size: 13px; text-align: left;
}
.span-line:hover { background: color-mix(in srgb, var(--ink) 9%, transparent) }
.in-sentence { color: inherit; font-size: inherit }
.ending { white-space: nowrap }
.critical { display: inline-block; padding: 0 4px; border-radius: 3px; background: var(--ink); color: var(--sheet); font-size: 10.5px; font-weight: 600; line-height: 1.5 }
