.span-line {
  display: flex; align-items: start; justify-content: space-between; gap: 8px; width: calc(100% + 8px); margin: 0 -4px; padding: 3px 4px;
  border-radius: 4px; font-size: 13px; text-align: left;
}
.span-line:hover { background: color-mix(in srgb, var(--ink) 9%, transparent) }
.link { color: inherit; font-size: inherit }
.ending { white-space: nowrap }
.critical { display: inline-block; padding: 0 4px; border-radius: 3px; background: var(--ink); color: var(--sheet); font-size: 10.5px; font-weight: 600; line-height: 1.5 }
