@import "stet/look";
@import "./looks.css";

@palette { color: #a8322d; gray: warm }

:root {
  --font-sans: "Iowan Old Style", "Palatino Linotype", Palatino, Georgia, "Liberation Serif", serif;
  --font-heading: var(--font-sans);
  --font-size: 16px;
  --radius: 5px;

  --ink: #33241f;
  --faded-ink: #6b5545;
  --paper: #f8eed7;
  --bright-paper: #fffaec;
  --paper-edge: #d5bf94;
  --red: #a8322d;
  --gold: #e9b949;
  --green: #386641;
  --night: #1c2a33;
}

html { background: radial-gradient(ellipse at 35% 25%, #34505a, var(--night) 75%) fixed var(--night); }

body {
  background: none;
  color: var(--ink);
}

/* A card that's been cut out and laid on the table. */
.paper {
  background: var(--paper);
  border-radius: 3px;
  box-shadow: 0 2px 0 #b49c6e, 0 6px 14px #0006;
}

.eyebrow {
  margin: 0;
  color: var(--red);
  font-size: 0.78rem;
  font-weight: 700;
  letter-spacing: 0.09em;
  text-transform: uppercase;
}

/* The look's own buttons are gray, which doesn't suit paper. */
:is(.paper, dialog) button:not(.primary, .ghost, .plain) { border: 1px solid var(--paper-edge); background: var(--bright-paper); }
:is(.paper, dialog) button:not(.primary, .ghost, .plain):hover { border-color: var(--red); background: #fff; }
