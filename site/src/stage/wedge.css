/* Everything is placed from the foot of the trunk, in hundredths of the stage's width. */
svg { position: absolute; max-width: none; backface-visibility: hidden; }

.floor { top: -44cqw; left: -44cqw; width: 88cqw; transform: var(--turn) var(--side) rotateX(90deg); }

.wall { bottom: 0; width: 44cqw; }
.left { right: -0.05cqw; transform: var(--turn) var(--side) rotateY(30deg); transform-origin: right; }
.right { left: -0.05cqw; transform: var(--turn) var(--side) rotateY(-30deg); transform-origin: left; }

/* A stand turns about the trunk, which leaves its figure free to move about its own feet. */
.stand { position: absolute; transform: var(--turn) var(--side); transform-style: preserve-3d; }
.cutout { bottom: 0.05cqw; left: 0; overflow: hidden; transform-origin: bottom; transition: translate 0.4s; }

/* Otherwise every shape in every drawing would be restyled at each frame of a turn. */
svg > :global(*) { --turn: initial; }
