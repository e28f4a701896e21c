.traces { --name-width: 60px; --figure-width: 84px; display: flex; flex-direction: column }
.stage { display: flex; flex: 1; flex-direction: column; gap: 0; margin: 0; padding: 0 }
.lanes { position: relative; display: flex; flex: 1; flex-direction: column; margin-top: 6px; padding: 24px 0 20px }
.figures { position: absolute; top: 0; right: 0; width: 84px; color: var(--cursor); font-size: 11px; line-height: 12px; text-align: right }

@media (max-width: 600px) {
  .traces { --name-width: 50px; --figure-width: 70px }
}

/* With many sensors the lanes run on to a second sheet, where a flex box would overlap them. */
@media print {
  .traces, .stage, .lanes { display: block }
}
