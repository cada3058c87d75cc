.chart { position: relative; margin: 0; container-type: inline-size; }
svg { display: block; width: 100%; border-radius: 8px; user-select: none; touch-action: pan-y pinch-zoom; cursor: crosshair; }
svg.dragging { cursor: grabbing; }
svg:focus:not(:focus-visible) { outline: none; }

/* The picture shrinks with its column, so its text and marks grow to stay legible. */
svg { --zoom: 1.05; font-size: calc(13px * var(--zoom)); }
@container (width < 700px) { svg { --zoom: 1.3; } }
@container (width < 480px) { svg { --zoom: 1.9; } }

.zone { fill: var(--zone); }
.grid { fill: none; stroke: var(--foreground); stroke-opacity: 0.08; }
.wet-bulb { stroke-dasharray: 2 4; stroke-opacity: 0.25; }
.humidity { fill: none; stroke: var(--foreground); stroke-opacity: 0.22; }
.saturation { stroke-width: 2; stroke-opacity: 0.8; }
.limits { fill: none; stroke: var(--limits); stroke-width: 2.5; stroke-linejoin: round; }
.axis { fill: none; stroke: var(--muted-foreground); }

text { fill: var(--muted-foreground); }
.curve-label { fill: var(--foreground); fill-opacity: 0.7; font-size: 0.85em; translate: 7px; }
.curve-label.before { text-anchor: end; translate: -5px; }
.tick, .title { font-size: 0.92em; }
.across { text-anchor: middle; dominant-baseline: hanging; }
.up { dominant-baseline: central; }
.title { text-anchor: middle; }
.cloud { fill: var(--foreground); fill-opacity: 0.27; }
