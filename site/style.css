@import "stet/look";

@palette { color: #1f6f7a; gray: warm }

:root {
  --font-heading: "Iowan Old Style", "Palatino Linotype", Palatino, Georgia, serif;
  --radius: 10px;
}

body { background: light-dark(#f5efdf, #171d1b) }
main { max-width: 100rem; margin-inline: auto; padding: 1rem 1.5rem }

