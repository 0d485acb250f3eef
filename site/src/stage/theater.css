.theater { position: relative; container-type: inline-size; }

.stage {
  position: relative;
  overflow: hidden;
  aspect-ratio: 100 / 56;
  border-radius: 4px 4px 0 0;
  background: linear-gradient(transparent, #fff6d880 68%, #4a2f24 68%, #2e1c17) var(--sky);
  transition: background-color 1s;
  isolation: isolate;
}

.stage > :global(.full) { position: absolute; inset: 0; width: 100%; height: 100%; }

/*
 * Each piece of the tree turns by itself, and they're painted from back to front. If they shared a
 * 3D space, Chromium would cut them up to sort them, and without a GPU it loses some of the parts.
 */
.tree, .side { position: absolute; perspective: 160cqw; perspective-origin: 0 -32.5cqw; }
.tree { top: 40.5cqw; left: 50%; }
.side.nearer { z-index: 1; }

.turntable {
  position: absolute;
  top: -45cqw;
  left: -45cqw;
  width: 90cqw;
  height: 90cqw;
  border-radius: 50%;
  background: var(--paper);
  transform: var(--turn) translateY(0.15cqw) rotateX(90deg);
}

.rim {
  background: repeating-conic-gradient(var(--red) 0 3deg, var(--gold) 0 6deg);
  transform: var(--turn) translateY(1.1cqw) rotateX(90deg);
}

.crank {
  position: absolute;
  bottom: 2.2cqw;
  width: 2.3rem;
  min-height: 0;
  height: 2.3rem;
  padding: 0;
  border: 2px solid var(--ink);
  border-radius: 50%;
  background: var(--gold);
}
.crank:hover:enabled { background: var(--bright-paper); }
.back { left: 1.6cqw; }
.onward { right: 1.6cqw; }
