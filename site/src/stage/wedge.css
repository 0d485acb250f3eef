/* Everything is placed from the foot of the trunk, in hundredths of the stage's width. */
svg { position: absolute; max-width: none; backface-visibility: hidden; }

.floor { top: -44cqw; left: -44cqw; width: 88cqw; transform: rotateX(90deg); }

.wall { bottom: 0; width: 44cqw; }
.left { right: -0.05cqw; transform: rotateY(30deg); transform-origin: right; }
.right { left: -0.05cqw; transform: rotateY(-30deg); transform-origin: left; }

/* Nothing may reach through the floor. Chromium has to split such a figure, and can lose a piece. */
.cutout { bottom: 0.05cqw; left: 0; overflow: hidden; transform-origin: bottom; transition: translate 0.4s; }
