.player { display: flex; align-items: center; gap: 0.9rem; padding-block: 0.4rem }
button { min-width: 5.75rem }
.track { display: grid; flex: 1; min-width: 0 }
input { width: 100%; min-height: 0; margin: 0 }
p { display: grid; width: 4.75rem; margin: 0; font-variant-numeric: tabular-nums }

/* The margin is half of the slider's thumb, so that the two line up. */
.track svg { width: calc(100% - 1rem); height: 2.25rem; margin-inline: 0.5rem }
polygon { fill: #d0a648 }
line { stroke: var(--foreground); stroke-dasharray: 4 4; vector-effect: non-scaling-stroke }
