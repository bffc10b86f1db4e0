h2 { margin: 0; font: 700 1.35rem/1.2 var(--font-heading) }
p { margin: 0; color: var(--muted-foreground) }
