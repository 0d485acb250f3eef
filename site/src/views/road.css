.road { display: grid; grid-auto-columns: minmax(0, 1fr); grid-auto-flow: column; gap: 0.7rem; margin: 0; padding: 0; list-style: none; }

.stop {
  position: relative;
  display: flex;
  flex-direction: column;
  gap: 0.2rem;
  margin: 0;
  padding: 0.5rem 0.7rem;
  background: #eadcba;
  font-size: 0.9rem;
  line-height: 1.25;
  transition: translate 0.25s, background 0.25s;
}
.stop:hover { background: var(--paper); }
.stop.in-view { background: var(--bright-paper); outline: 3px solid var(--gold); translate: 0 -3px; }

h3 { display: flex; align-items: center; justify-content: space-between; margin: 0; font-size: 1.05rem; }
h3 button { font: inherit; font-weight: 700; }

/* The whole card can be pressed. */
h3 button::after { position: absolute; inset: 0; content: ""; }

ul { display: grid; gap: 0.2rem; margin: 0; padding: 0; list-style: none; }
ul li { margin: 0; }
.spell { display: flex; align-items: center; gap: 0.3rem; margin: auto 0 0; padding-top: 0.2rem; color: #5d3a86; font-style: italic; }

@media (max-width: 860px) {
  .road { grid-auto-flow: row; grid-template-columns: repeat(auto-fit, minmax(10rem, 1fr)); }
}
