nav { display: flex; flex-wrap: wrap; gap: 0.35rem; margin-left: auto; }
nav button { min-height: 2rem; padding: 0 0.65rem; border: 1px solid #f8eed755; background: none; color: var(--paper); font-size: 0.95rem; }
nav button:hover { background: #f8eed722; }
nav small { color: var(--gold); }

.leaflet { width: 38rem; border: 3px double var(--red); background: var(--paper); color: var(--ink); }
header { display: flex; align-items: center; justify-content: space-between; }
h2 { margin: 0; color: var(--red); font-size: 1.5rem; font-style: italic; }

@media (max-width: 520px) {
  nav { flex: 1 1 100%; flex-wrap: nowrap; }
  nav button { flex: 1 1 auto; gap: 0.25rem; min-height: 2.4rem; padding: 0 0.15rem; font-size: 0.88rem; }
}
