.creek {
  position: relative;
  aspect-ratio: 80 / 44;
  border-radius: 14px;
  background: #2e7f8b;
  box-shadow: 0 2px 14px rgb(40 40 10 / 0.25);
  user-select: none;
  -webkit-tap-highlight-color: transparent;
}

canvas { position: absolute; inset: 0; width: 100%; height: 100%; border-radius: inherit }
.in-season { touch-action: none }
.ready { cursor: crosshair }

p { position: absolute; margin: 0; color: white; pointer-events: none }

.invitation {
  inset: 44% 22% auto;
  font: italic 600 clamp(1.1rem, 2vw, 1.6rem) / 1.25 var(--font-heading);
  text-align: center;
  text-shadow: 0 1px 8px #0d3947;
}

.flow-sign {
  inset: auto 0.6rem 0.6rem auto;
  display: flex;
  align-items: center;
  gap: 0.4em;
  padding-inline: 0.8em;
  border-radius: 10px;
  background: rgb(20 34 28 / 0.8);
  font: italic 600 clamp(0.8rem, 1.3vw, 1.1rem) / 1.2 var(--font-heading);
  text-shadow: 0 1px 8px #0d3947;
}

.flow-sign svg { width: 2.6em; fill: none; stroke: white; stroke-width: 3; stroke-linecap: round }

/* In a wish, words go where there's never a rope or a buoy. */
.has-wish .invitation, .rope-warning { inset: 60% 22% auto }

.rope-warning {
  width: fit-content;
  margin-inline: auto;
  padding: 0.3em 0.8em;
  border-radius: 10px;
  background: rgb(20 34 28 / 0.8);
  text-align: center;
}

.legend {
  inset: 0.6rem 0.6rem auto auto;
  display: flex;
  flex-wrap: wrap;
  justify-content: center;
  gap: 0 0.9em;
  padding: 0.3em 0.8em;
  border-radius: 10px;
  background: rgb(20 34 28 / 0.8);
}

.legend span::before { margin-right: 0.35em }
.fast::before { content: "●"; color: #f05446 }
.slow::before { content: "●"; color: #ffde46 }
.banks::before { content: "•••" }

.needed::before {
  content: "";
  display: inline-block;
  width: 1.4em;
  height: 0.7em;
  border: 2px solid #b85cf0;
  border-radius: 50%;
}

/* A finger on the creek can't scroll, so the creek must never fill the window. */
@media (max-height: 40rem) {
  .creek { width: min(100%, 75svh * 80 / 44); margin-inline: auto }
}

/* On a phone the creek runs down the screen. */
@media (max-width: 40rem) and (orientation: portrait) {
  .creek { aspect-ratio: 44 / 80; width: min(100%, 38svh); margin-inline: auto }
  .creek .invitation, .rope-warning { inset: 24% 20% auto }
  .flow-sign { inset: 59% 0 auto; flex-direction: column; background: none }
  .flow-sign svg { rotate: 90deg }
  .legend { inset: auto 0.4rem 0.4rem; font-size: 0.75rem }
  .legend.upstream { inset: 0.4rem 0.4rem auto }
}
