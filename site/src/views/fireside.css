.fireside { display: grid; gap: 0.6rem; margin-top: 1rem; }
h2 { margin: 0; color: var(--red); font-size: 1.3rem; font-style: italic; }

button.plain { width: 100%; padding: 0.3rem 0.7rem; border: 1px solid var(--paper-edge); border-radius: 4px; background: var(--bright-paper); }
button.plain:hover, button.plain[aria-current="true"] { border-color: var(--red); }

.lengths { display: grid; grid-template-columns: repeat(3, minmax(0, 1fr)); gap: 0.3rem; }
.lengths button { display: grid; align-content: start; justify-items: center; gap: 0; padding-inline: 0.2rem; text-align: center; }
b { font-size: 1.05rem; }
small { color: var(--faded-ink); }
.count { white-space: nowrap; }

.begun { display: grid; gap: 0.3rem; margin: 0; padding: 0; list-style: none; }
.begun li { margin: 0; }
.begun button { text-align: left; white-space: normal; }

form { display: grid; grid-template-columns: auto minmax(4rem, 6rem) auto; align-items: center; justify-content: start; gap: 0.4rem 0.5rem; }
input { width: 100%; border-color: var(--paper-edge); background: var(--bright-paper); }
form button { align-self: center; }
form p { grid-column: 1 / -1; margin: 0; color: var(--red); }
