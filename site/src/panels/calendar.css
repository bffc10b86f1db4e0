.calendar { display: flex; flex-wrap: wrap; align-items: end; gap: 0.25rem 1rem }
p { display: grid; min-width: 7.5rem; margin: 0; color: var(--muted-foreground) }
strong { font: 700 1.35rem/1.2 var(--font-heading); color: var(--foreground) }

ol { display: flex; flex: 1 1 20rem; min-width: 0; margin: 0; padding: 0; list-style: none }

li {
  display: flex;
  flex: 1;
  flex-direction: column;
  align-items: center;
  justify-content: end;
  gap: 2px;
  min-width: 0;
  padding-block: 4px;
  border-radius: 8px;
  color: var(--primary-text);
}

.today { background: light-dark(#e6d8b2, #33403b) }
.flood { flex: none; padding-inline: 6px; font-size: 0.8rem; font-weight: 600 }

.ball {
  width: min(84%, 1.35rem);
  aspect-ratio: 1;
  border-radius: 50% 46% 52% 48%;
  background: radial-gradient(circle at 34% 30%, #b08a5e, #7a5532 35%, #4f3522);
  transition: scale 0.3s, opacity 0.3s;
}

.thrown { scale: 0.35; opacity: 0.45 }
.area { display: none }

@media (max-width: 56rem) {
  p { display: flex; align-items: baseline; gap: 0.75rem; width: 100% }
  .area { display: inline; margin-left: auto; font-weight: 600; color: var(--foreground) }
}
