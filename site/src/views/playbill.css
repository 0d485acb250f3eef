ol { display: grid; gap: 0.3rem; margin: 0; padding: 0; list-style: none; }
li { margin: 0; }

button {
  display: grid;
  grid-template-columns: 3rem 1fr;
  gap: 0 0.8rem;
  width: 100%;
  padding: 0.3rem 0.7rem;
  border: 1px solid var(--paper-edge);
  border-radius: 4px;
  background: var(--bright-paper);
  text-align: left;
}
button:hover, button[aria-current="true"] { border-color: var(--red); }

/* A prize is only a shadow until it's won. */
svg { grid-row: span 2; width: 3rem; stroke-width: 3; filter: brightness(0) opacity(0.22); }
.won svg { filter: none; }

b { align-self: end; font-size: 1.05rem; }
small { align-self: start; color: var(--faded-ink); }
.half-told { color: var(--red); font-style: italic; white-space: nowrap; }
