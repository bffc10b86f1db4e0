.wishes { grid-area: wishes }
[role="group"] { display: flex; gap: 0.4rem }
p { margin: 0.35rem 0 0; font-size: 0.85rem }

button {
  flex: 1;
  min-width: 0;
  height: auto;
  min-height: 2.9rem;
  padding: 0.25rem 0.4rem;
  font-size: 0.85rem;
  line-height: 1.2;
  white-space: normal;
}
