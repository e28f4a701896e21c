.overlay { position: absolute; inset: 22px var(--figure-width) 18px var(--name-width); user-select: none }
#scrubber { position: absolute; inset: 0 0 -18px; cursor: ew-resize; touch-action: pan-y }
.tick, .playhead { position: absolute; top: 0; bottom: 0; pointer-events: none }
.tick { border-left: 1px solid color-mix(in srgb, var(--ink) 11%, transparent) }
.tick span { position: absolute; top: calc(100% + 2px); translate: -50%; color: var(--muted-foreground); font-size: 11px; white-space: nowrap }
.playhead { width: 1.5px; translate: -50%; background: var(--foreground) }
.playhead::after { content: ""; position: absolute; bottom: -3px; left: 50%; width: 9px; height: 9px; translate: -50%; border-radius: 50%; background: inherit }
