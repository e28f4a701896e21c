.traces { --name-width: 60px; --figure-width: 84px; display: flex; flex-direction: column }
.stage { display: flex; flex: 1; flex-direction: column; gap: 0; margin: 0; padding: 0 }
.lanes { position: relative; display: flex; flex: 1; flex-direction: column; margin-top: 6px; padding: 24px 0 20px }
.figures { position: absolute; top: 6px; right: 0; color: var(--cursor); font-size: 11px }

@media (max-width: 600px) {
  .traces { --name-width: 50px; --figure-width: 70px }
}
