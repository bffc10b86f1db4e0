h2 { margin: 0; font: 700 1.35rem/1.2 var(--font-heading) }
p { margin: 0; color: var(--muted-foreground) }
#reasons { font-weight: 600; color: var(--foreground) }

.granted {
  padding: 0.4rem 0.8rem;
  border-radius: 14px;
  background: light-dark(#fbe29a, #54431a);
  box-shadow: 0 0 0 1px #d0a648;
}

.granted h2 { display: flex; align-items: center; gap: 0.4rem }
.granted p { color: var(--foreground) }
