.span-line { display: flex; justify-content: space-between; gap: 8px; width: 100%; font-size: 13px; text-align: left }
.ending { white-space: nowrap }
.critical { display: inline-block; padding: 0 4px; border-radius: 3px; background: var(--ink); color: var(--sheet); font-size: 10.5px; font-weight: 600; line-height: 1.5 }
