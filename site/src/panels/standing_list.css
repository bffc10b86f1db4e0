ul {
  display: flex;
  gap: 0 1.5rem;
  margin: -0.25rem 0;
  padding: 0;
  list-style: none;
  font-size: min(0.95rem, 3.9vw);
}

li { display: flex; align-items: center; gap: 0.35rem; margin: 0; white-space: nowrap }
.met { color: light-dark(#2f6b22, #9bd47f) }

/* Each has a line to itself, so that the creek doesn't shift under a finger as the words change. */
@container (max-width: 44rem) {
  ul { flex-direction: column }
}
