/* The house and its props. */
.house { display: block; width: 100%; user-select: none; stroke-linejoin: round; }
.inked { stroke: var(--ink); stroke-width: 2; stroke-linecap: round; stroke-linejoin: round; }
.furniture { stroke: #7a5a48; stroke-width: 1.5; }

.room-name {
  font-size: 15px;
  font-weight: 700;
  letter-spacing: 0.08em;
  text-anchor: middle;
  text-transform: uppercase;
  fill: #4a2c22;
}

.door .leaf { fill: #f3e2bf; }
.door.shut .leaf { fill: #d2302a; }

.tube > path { fill: none; stroke-linecap: round; }
.tube .casing { stroke: var(--ink); stroke-width: 9; }
.tube .brass { stroke: #cfa23c; stroke-width: 5.5; }
.tube .breath { stroke: #fff; stroke-width: 6; stroke-dasharray: 4 26; animation: breath 0.25s linear infinite; }
.ringing .instrument { animation: rattle 0.09s infinite alternate; }
.ripple { fill: none; stroke: var(--velvet); stroke-width: 4; transform-origin: 0 -20px; animation: ripple 0.9s ease-out infinite; }
.ripple.late { animation-delay: -0.45s; }

.bird { animation: sway 2.4s ease-in-out infinite alternate; }
.squawking .bird { animation-duration: 0.16s; }
.squawking .jaw { transform: rotate(35deg); transform-origin: 14px -42px; }
.tail { transform-origin: -18px -28px; animation: rattle 0.3s infinite alternate; }

.tin .glow { fill: #fff; opacity: 0.6; }
.tin .lid { transition: transform 0.4s; }
.tin.raided .lid { transform: translate(-8px, -24px) rotate(38deg); }
.crumb { fill: #eebf6d; animation: spill 0.5s ease-in backwards; }

@keyframes breath { to { stroke-dashoffset: -30; } }
@keyframes rattle { from { rotate: -9deg; } to { rotate: 9deg; } }
@keyframes sway { from { rotate: -4deg; } to { rotate: 6deg; } }
@keyframes ripple { from { scale: 0.3; } to { opacity: 0; } }
@keyframes spill { from { translate: 40px -110px; opacity: 0; } }

@media (prefers-reduced-motion: reduce) {
  .house * { animation: none !important; }
}

/* The forecast. */
.loudness rect { fill: var(--ink); }
.loudness :is(path, text) { font-size: 22px; font-weight: 700; text-anchor: middle; fill: var(--gold); }
.trail polyline { fill: none; stroke: var(--tint); stroke-width: 6; stroke-linecap: round; stroke-dasharray: 3 12; animation: breath 1s linear infinite; }
.trail > circle { fill: var(--tint); stroke: #fff; stroke-width: 2; }
.double { opacity: 0.4; }
.door-target { fill: #fff; fill-opacity: 0.1; stroke: var(--velvet); stroke-opacity: 0.5; stroke-width: 2; stroke-dasharray: 6 6; cursor: pointer; }
.door-target:is(:hover, .picked) { stroke-opacity: 1; stroke-width: 4; stroke-dasharray: none; }
