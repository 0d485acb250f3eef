/* The tree shows a different season or hour on each of its sides. */
[class*="look-"] {
  --sky: #8fc6d8; --cloud: #fffaec; --night-sky: 0;
  --deep-leaf: #3f7a4c; --leaf: #6aa356; --pale-leaf: #b5d27c; --fruit: #e9b949;
  --far: #a9cb8d; --near: #84b568; --ground: #9bc070; --path: #ecd7a4;
}

.look-home { --sky: #f5c08d; --fruit: #d1453b; }
.look-orchard { --sky: #a9d3dc; --deep-leaf: #d4849a; --leaf: #f3b9c4; --pale-leaf: #fff0ee; --fruit: #fffaec; }
.look-farm { --sky: #9fc9d0; --deep-leaf: #b5592e; --leaf: #e08d3c; --pale-leaf: #f6cd6e; --fruit: #a8322d; --far: #dcc878; --near: #c4b25a; --ground: #bdb763; }
.look-wood { --sky: #5f8f96; --deep-leaf: #244c40; --leaf: #3b7254; --pale-leaf: #72a374; --fruit: #b98445; --far: #6b9678; --near: #527f5f; --ground: #64905f; --path: #cdb78a; }
.look-cottage { --sky: #e79a86; --deep-leaf: #7c3b55; --leaf: #b0566a; --pale-leaf: #e59b97; --far: #a5b487; --near: #819f69; }
.look-river { --sky: #7fbbdc; --deep-leaf: #37786c; --leaf: #62aa8c; --pale-leaf: #b7e0b8; --fruit: #fffaec; }
.look-crossroads { --sky: #a9a3c0; --deep-leaf: #8a6a2c; --leaf: #c2a043; --pale-leaf: #ecd78a; --fruit: #7c3b55; --far: #a8ab88; --near: #8a946a; --ground: #9aa370; }
.look-gate { --sky: #f0b877; --deep-leaf: #96372f; --leaf: #cb5a3c; --pale-leaf: #f3a566; --far: #bcc283; --near: #97ab62; }
.look-cave { --sky: #27325c; --cloud: #8d93bd; --night-sky: 1; --deep-leaf: #2b4468; --leaf: #47698f; --pale-leaf: #8fb0cd; --fruit: #ffe9a3; --far: #5f7490; --near: #4b6377; --ground: #5c7878; --path: #b3ad9c; }
.look-briars { --sky: #553a6b; --cloud: #bfa3c9; --night-sky: 1; --deep-leaf: #4c3566; --leaf: #7a5795; --pale-leaf: #bd9bd0; --fruit: #e8745f; --far: #7f8894; --near: #64777a; --ground: #748a74; --path: #c9b8a0; }
.look-cliff { --sky: #7592bd; --deep-leaf: #93b0c9; --leaf: #e3eef3; --pale-leaf: #b5cfdf; --fruit: #d1453b; --far: #d3e1ea; --near: #f0f4f2; --ground: #e2ebe9; --path: #c5b59b; }
.look-prize { --sky: #f3a9a0; --deep-leaf: #cf9427; --leaf: #f3c94f; --pale-leaf: #fff3c4; --fruit: #d1453b; }

.sun { opacity: calc(1 - var(--night-sky)); transition: opacity 1s; }
.moon { opacity: var(--night-sky); transition: opacity 1s; }

/* Every drawing is inked the same way, and then colored in. */
.art { fill: none; stroke: var(--ink); stroke-width: 2; stroke-linecap: round; stroke-linejoin: round; }

/* A piece of paper that's pasted over another. */
.art .layer { filter: drop-shadow(0 3px 2px #1c121055); }

.lettering { fill: var(--ink); stroke: none; font-weight: 700; text-anchor: middle; }
.lettering.pale { fill: var(--bright-paper); }

.token { flex: none; width: 1.6em; height: 1.6em; overflow: visible; stroke-width: 3; }

/* Figures fold up out of the floor, as they would in a pop-up book. */
.pops-up { animation: pop-up 0.5s ease-out backwards; }
.pops-up.enchanted { animation-delay: 0.6s; }
.jolted { animation: jolt 0.12s 4; }
.cheers { animation: cheer 0.7s ease-in-out 6; }

@keyframes pop-up { from { transform: rotateX(90deg); opacity: 0; } 30% { opacity: 1; } }
@keyframes jolt { 50% { transform: rotate(-4deg); } }
@keyframes cheer { 50% { transform: translateY(-3cqw); } }

@media (prefers-reduced-motion: reduce) {
  .stage * { animation: none !important; transition: none !important; }
}
