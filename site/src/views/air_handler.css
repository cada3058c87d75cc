/* With an unusually wide font, a figure spills into the margin and isn't cut off. */
svg { display: block; width: 100%; max-width: 380px; margin: 0 auto; overflow: visible; }

.duct { fill: none; stroke: color-mix(in oklab, var(--foreground) 8%, var(--background)); stroke-width: 46; }
.stream { fill: none; stroke: color-mix(in oklch, #f7a072 var(--warmth), #7cc0f0); }
.motion { fill: none; stroke: white; stroke-width: 3; stroke-linecap: round; stroke-dasharray: 3 15; }
.blade { stroke: var(--foreground); stroke-width: 3; stroke-linecap: round; transition: rotate 0.25s; }

.evaporator { color: var(--water); }
.coil { color: var(--chill); }
.drain { color: var(--water); }
.idle { color: var(--muted-foreground); }
rect, .housing { fill: var(--background); stroke: currentColor; stroke-width: 1.5; }
.drops, .tube { fill: none; stroke: currentColor; stroke-width: 1.75; stroke-linecap: round; stroke-linejoin: round; }
.drops { stroke-width: 3.5; }
.idle .drops, .idle .tube { opacity: 0.3; }
.rotor { fill: currentColor; }

.room { fill: light-dark(#27323a, #1d262c); stroke: light-dark(#27323a, #46535c); }
.server { fill: #4b5a65; stroke: none; }
.light { fill: #7ee2a8; }

text { font-size: 12px; text-anchor: end; font-variant-numeric: tabular-nums; }
.name { fill: var(--muted-foreground); }
/* A long figure shrinks to fit the 96px beside the duct, at 0.58em a character. */
.reading { fill: currentColor; font-size: min(15px, 96px / (0.58 * var(--characters))); font-weight: 650; }
.middle { text-anchor: middle; }
.stalled { fill: var(--foreground); font-size: 15px; font-weight: 650; }
.thermometer rect { stroke: var(--border); stroke-width: 1; }
.thermometer text { fill: var(--foreground); font-weight: 600; text-anchor: middle; dominant-baseline: central; }

@media (prefers-reduced-motion: no-preference) {
  .motion { animation: drift 0.9s linear infinite; }
  .rotor { animation: spin 2s linear infinite; }
}

@keyframes drift { to { stroke-dashoffset: -18; } }
@keyframes spin { to { rotate: 360deg; } }
