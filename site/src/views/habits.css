.habits { padding: 0.75rem 1rem 0.6rem; }
ol { margin: 0.3rem -0.4rem 0; padding: 0; list-style: none; counter-reset: habit; }

li {
  display: flex;
  align-items: center;
  gap: 0.55rem;
  margin: 0;
  padding: 0.2rem 0.4rem;
  border-radius: 4px;
  line-height: 1.2;
  transition: background 0.3s;
}

li::before {
  display: grid;
  flex: none;
  place-items: center;
  width: 1.4rem;
  height: 1.4rem;
  border-radius: 50%;
  background: var(--green);
  color: var(--paper);
  font-size: 0.85rem;
  font-weight: 700;
  counter-increment: habit;
  content: counter(habit);
}

li[aria-current] { background: var(--gold); }
