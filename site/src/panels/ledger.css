dl { display: block; margin: 0.5rem 0 0; font-size: 0.85rem; color: var(--muted-foreground) }
dl div { display: flex; justify-content: space-between; gap: 1rem }
dt, dd { margin: 0; font: inherit; color: inherit; font-variant-numeric: tabular-nums }

dl div:last-child {
  margin-top: 2px;
  padding-top: 2px;
  border-top: 1px solid var(--border);
  font-weight: 600;
  color: var(--foreground);
}
