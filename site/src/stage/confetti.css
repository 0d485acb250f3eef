i {
  position: absolute;
  top: -3cqw;
  width: 1.7cqw;
  height: 1.7cqw;
  border-radius: 0 80%;
  background: var(--gold);
  animation: fall 3.4s ease-in;
}

i:nth-child(3n) { background: var(--red); }
i:nth-child(3n + 1) { background: var(--bright-paper); }

@keyframes fall { to { transform: translateY(64cqw) rotate3d(1, 1, 1, 900deg); } }
