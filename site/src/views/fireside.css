.fireside { display: grid; gap: 0.6rem; }
h2 { margin: 0; color: var(--red); font-size: 1.3rem; font-style: italic; }

form { display: flex; flex-flow: row wrap; align-items: center; gap: 0.4rem 0.5rem; }
input { width: 5rem; border-color: var(--paper-edge); background: var(--bright-paper); }
form p { flex: 1 1 100%; margin: 0; color: var(--red); }
