.wishes { grid-area: wishes; max-width: 27rem }
[role="group"] { display: flex; gap: 0.4rem }
p { margin: 0.35rem 0 0; font-size: 0.85rem }

button {
  position: relative;
  flex: 1;
  min-width: 0;
  height: auto;
  min-height: 2.9rem;
  padding: 0.25rem 0.4rem;
  font-size: 0.85rem;
  line-height: 1.2;
  white-space: normal;
}

.star {
  position: absolute;
  inset: -0.5rem -0.25rem auto auto;
  display: flex;
  padding: 2px;
  border-radius: 50%;
  background: #ffd24d;
  color: #4f3522;
}
