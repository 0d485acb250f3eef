main {
  display: grid;

  /* The stage is as large as it can be while leaving room for the road beneath it. */
  grid-template-columns: minmax(0, max(34rem, (100vh - 22rem) / 0.56)) minmax(21rem, 1fr);
  gap: 0.8rem 1rem;
  max-width: max(78rem, 160vh);
  margin: 0 auto;
  background: none;
  padding: 0.6rem 1rem 1rem;
}

main > header, main > :global(.road) { grid-column: 1 / -1; }

header { display: flex; flex-wrap: wrap; align-items: center; gap: 0.2rem 1rem; color: var(--paper); }
h1 { margin: 0; color: var(--gold); font-size: 1.55rem; font-style: italic; }
.tale-title { margin: 0; font-size: 1.05rem; }
.badge { background: var(--gold); color: var(--ink); font-weight: 700; }

.cards { display: grid; grid-template: auto 1fr / minmax(0, 1fr); gap: 0.8rem; }

.narration {
  display: grid;
  place-items: center;
  min-height: 3.3rem;
  margin: 0.5rem 0 0;
  padding: 0.3rem 1.2rem;
  font-size: 1.1rem;
  font-style: italic;
  line-height: 1.25;
  text-align: center;
  text-wrap: balance;
}

@media (max-width: 860px) {
  main { grid-template-columns: minmax(0, 1fr); padding-inline: 0.6rem; }
  .cards { display: flex; flex-direction: column; }
  .narration { min-height: 4.4rem; padding-inline: 0.6rem; font-size: 1rem; }
}
