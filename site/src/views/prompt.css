.prompt { display: flex; flex-direction: column; gap: 0.55rem; padding: 0.8rem 1rem 1rem; outline: none; }
header { display: flex; align-items: center; justify-content: space-between; gap: 0.5rem; }
h2 { margin: 0; font-size: 1.3rem; line-height: 1.2; }
p { margin: 0; line-height: 1.4; }
button { font-size: 1rem; }

.errands, .buttons { display: flex; flex-wrap: wrap; gap: 0.4rem; }
.errands { flex-direction: row-reverse; }
.errands .primary { order: -1; }
.errands button, .buttons button { flex: 1 1 auto; }
.in-pairs button { flex-basis: 40%; }
.buttons:not(.pace), .prompt > .primary { margin-top: auto; }
.dead-end { order: -1; flex: 1 1 100%; color: var(--faded-ink); font-style: italic; }
.thwarted { color: var(--red); font-weight: 700; }

.failures { display: grid; grid-template-columns: repeat(auto-fill, minmax(min(18rem, 100%), 1fr)); gap: 0.3rem; }
.failure {
  display: grid;
  grid-template-columns: 4.3rem 1fr;
  justify-items: start;
  height: auto;
  padding: 0.3rem 0.6rem;
  font-weight: 400;
  text-align: left;
  white-space: normal;
}
.failure b { color: var(--red); font-size: 0.72rem; letter-spacing: 0.08em; text-transform: uppercase; }

/* It has room for four steps from the start, so that the page doesn't shift as Pip sets out. */
.walk { display: grid; align-content: start; gap: 0.25rem; min-height: calc(4 * 1.3em + 3 * 0.25rem); margin: 0; padding: 0; color: var(--faded-ink); line-height: 1.3; list-style: none; }
.walk li { margin: 0; }
.walk li:last-child { color: var(--ink); font-weight: 700; }

.portrait { align-self: center; min-width: 0; width: clamp(4.5rem, 100vh - 36rem, 10rem); margin-block: auto; stroke-width: 1.6; }
.fates { display: flex; justify-content: center; gap: 1rem; margin-block: auto; }

@media (max-width: 860px) {
  .portrait { display: none; }

  /* An ending keeps its picture, which holds its buttons clear of where the walk's were. */
  .fates .portrait { display: block; width: 4.5rem; }
}
