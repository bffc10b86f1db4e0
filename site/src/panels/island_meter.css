p { margin: 0 }
small { font: 0.8rem var(--font-sans); letter-spacing: 0 }
strong { font: 700 2.6rem/1.15 var(--font-heading); font-variant-numeric: lining-nums tabular-nums }

.meter {
  position: relative;
  height: 0.8rem;
  margin-block: 0.4rem 0.6rem;
  border-radius: 1rem;
  background: light-dark(#d3e5df, #25413f);
}

.meter::after {
  content: "";
  position: absolute;
  inset: -4px auto -4px 66.67%;
  border-left: 2px solid var(--foreground);
}

.filled { height: 100%; border-radius: inherit; background: #d0a648; transition: width 0.6s linear }
.enough { background: #5f9a48 }
