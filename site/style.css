@import "stet/look";

@palette { color: #1f6f7a; gray: warm }

:root {
  --font-heading: "Iowan Old Style", "Palatino Linotype", Palatino, Georgia, serif;
  --radius: 10px;
  --paper: light-dark(#fffbf0, #212a27);
}

html, body { background: light-dark(#f5efdf, #171d1b) }

/* The page is as wide as it can be while the whole creek and its controls fit the window. */
main {
  display: grid;
  grid-template: "header header" "play wishes" "play aside" 1fr / minmax(0, 1fr) 17rem;
  gap: 0.75rem 1.25rem;
  max-width: max(60rem, (100svh - 16.5rem) * 80 / 44 + 21.25rem);
  margin-inline: auto;
  padding: 1rem 1.5rem;
}

main > header {
  display: flex;
  flex-wrap: wrap;
  grid-column: 1 / -1;
  align-items: center;
  justify-content: space-between;
  gap: 0.5rem 1rem;
}

main > footer { grid-column: 1 / -1; font-size: 0.85rem }

h1 { font-size: clamp(1.6rem, 3vw, 2.2rem); color: light-dark(#4f3522, #efdfb0) }

.play { grid-area: play; container-type: inline-size }
aside { grid-area: aside }
.play, aside { display: grid; grid-template-columns: minmax(0, 1fr); align-content: start; gap: 0.75rem }

.card { padding: 0.9rem 1rem; background: var(--paper) }
.card h2 { margin: 0; font: 700 1.15rem var(--font-heading) }

#advice { min-height: 4lh; margin: 0.4rem 0 0 }

button:not(.primary, .danger, .ghost) { background: var(--paper); box-shadow: 0 0 0 1px var(--border) }
button[aria-pressed="true"]:not(.ghost) { background: var(--primary); color: var(--primary-foreground) }

@media (max-width: 56rem) {
  main { grid-template: "header" "wishes" "play" "aside" / minmax(0, 1fr); padding: 0.75rem }
  #advice { min-height: 2lh }
  #spot { width: 100%; min-height: 1lh }
}
