.reading { display: grid; gap: 0.6rem; line-height: 1.4; }
p, ul, ol, h3 { margin: 0; }
ul, ol { padding-left: 1.3rem; }
li { margin: 0.2rem 0; }
button { justify-self: start; }

.hint { padding-left: 0.8rem; border-left: 3px solid var(--gold); font-size: 1.1rem; }

.storybook { font-size: 1.08rem; }
.storybook h3 { font-size: 1.2rem; text-align: center; }
.storybook h3 + p::first-letter { margin-right: 0.3rem; color: var(--red); font-weight: 700; initial-letter: 2; }
