.stretches { display: flex; flex: 0 1 27rem; gap: 0.5rem }
button { flex: 1; flex-direction: column; gap: 0; min-width: 0; height: auto; padding: 0.45rem 0.25rem }
strong { display: flex; align-items: center; gap: 0.25rem }
small { color: inherit; font-size: min(0.8rem, 3.1vw); font-weight: 400 }
