.span-line { display: flex; justify-content: space-between; gap: 8px; width: 100%; font-size: 13px; text-align: left }
.ending { white-space: nowrap }
