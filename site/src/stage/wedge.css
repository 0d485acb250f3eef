/* Everything is placed from the foot of the trunk, in hundredths of the stage's width. */
svg { position: absolute; max-width: none; backface-visibility: hidden; }

.floor { top: -44cqw; left: -44cqw; width: 88cqw; transform: rotateX(90deg); }

.wall { bottom: 0; width: 44cqw; }
.left { right: -0.05cqw; transform: rotateY(30deg); transform-origin: right; }
.right { left: -0.05cqw; transform: rotateY(-30deg); transform-origin: left; }

.cutout { bottom: 0; left: 0; overflow: visible; transform-origin: bottom; transition: translate 0.4s; }
