.wishes { grid-area: wishes }
[role="group"] { display: flex; gap: 0.4rem }
p { margin: 0.35rem 0 0; font-size: 0.85rem }

button {
  position: relative;
  flex: 1;
  min-width: 0;
  height: auto;
  min-height: 2.9rem;
  padding: 0.25rem 0.4rem;
  font-size: 0.85rem;
  line-height: 1.2;
  white-space: normal;
}

.star { position: absolute; top: -0.4rem; right: -0.2rem; color: #8a6414 }
.star svg { width: 1.15rem; height: 1.15rem; fill: #ffd24d }
