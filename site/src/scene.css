.creek {
  position: relative;
  aspect-ratio: 80 / 44;
  border-radius: 14px;
  background: #2e7f8b;
  box-shadow: 0 2px 14px rgb(40 40 10 / 0.25);
}

canvas { position: absolute; inset: 0; width: 100%; height: 100%; border-radius: inherit }
#surface { touch-action: none; user-select: none; -webkit-tap-highlight-color: transparent }
.ready { cursor: crosshair }

/* On a phone the creek runs down the screen. */
@media (max-width: 40rem) and (orientation: portrait) {
  .creek { aspect-ratio: 44 / 80; width: min(100%, 38svh); margin-inline: auto }
}

.legend {
  position: absolute;
  inset: 0.6rem 0.6rem auto auto;
  display: flex;
  flex-wrap: wrap;
  gap: 0 1rem;
  margin: 0 0 0 0.6rem;
  padding: 0.3rem 0.75rem;
  border-radius: 10px;
  background: var(--paper);
  pointer-events: none;
}

.legend span::before { content: "● "; color: var(--swatch) }
.fast { --swatch: #f05446 }
.slow { --swatch: #f0c828 }
