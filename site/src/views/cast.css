.cast {
  display: flex;
  flex-wrap: wrap;
  gap: 0.3rem;
  margin: 0;
  padding: 0.35rem;
  border-radius: 0 0 4px 4px;
  background: #5a2622;
  font-size: 0.92rem;
}

.cast > div {
  display: flex;
  flex: 1 1 auto;
  align-items: center;
  gap: 0.45rem;
  min-height: 1.9rem;
  padding: 0 0.6rem;
  border-radius: 3px;
  background: #e2cfa4;
}

.cast > .on-stage { background: var(--bright-paper); box-shadow: 0 0 0 2px var(--gold); }
dt { margin: 0; color: var(--ink); font-size: inherit; font-weight: 700; }
dd { display: flex; flex-wrap: wrap; align-items: center; gap: 0 0.5rem; margin: 0; }
.held { display: inline-flex; align-items: center; gap: 0.15rem; }
