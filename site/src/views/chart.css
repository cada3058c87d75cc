.chart { position: relative; margin: 0; container-type: inline-size; }
svg { display: block; width: 100%; user-select: none; }

/* The picture shrinks with its column, so its text and marks grow to stay legible. */
svg { --zoom: 1.05; font-size: calc(13px * var(--zoom)); }
@container (width < 700px) { svg { --zoom: 1.3; } }
@container (width < 480px) { svg { --zoom: 1.9; } }

.zone { fill: var(--zone); }
.grid { fill: none; stroke: var(--foreground); stroke-opacity: 0.08; }
.wet-bulb { stroke-dasharray: 2 4; stroke-opacity: 0.25; }
.humidity { fill: none; stroke: var(--foreground); stroke-opacity: 0.22; }
.saturation { stroke-width: 2; stroke-opacity: 0.8; }
.limits { fill: none; stroke: light-dark(#0b5a32, #b8f5cf); stroke-width: 2.5; stroke-linejoin: round; }
.axis { fill: none; stroke: var(--muted-foreground); }

text { fill: var(--muted-foreground); }
.curve-label { fill: var(--foreground); fill-opacity: 0.7; font-size: 0.92em; text-anchor: end; }
.across { text-anchor: middle; dominant-baseline: hanging; }
.up { dominant-baseline: central; }
.title { text-anchor: middle; }

figcaption { display: flex; flex-wrap: wrap; gap: 8px 20px; margin-top: 8px; color: inherit; }
.group { display: grid; gap: 1px; align-content: start; justify-items: start; }
h3 { margin: 0 0 2px 6px; font-size: 0.75rem; color: var(--muted-foreground); }
button { display: flex; gap: 7px; align-items: center; width: auto; min-height: 0; padding: 2px 6px; border-radius: 6px; font-size: 0.8125rem; }
button::before { content: ""; flex: none; width: 14px; height: 14px; border-radius: 4px; background: var(--zone); box-shadow: inset 0 0 0 1px rgb(0 0 0 / 0.15); }
button:hover { background: var(--muted); }
button[aria-pressed="true"] { background: color-mix(in oklab, var(--zone) 40%, transparent); font-weight: 600; }

/* No air lies above the saturation curve, which leaves room there. */
@container (width >= 640px) {
  figcaption { position: absolute; top: 0; left: 0; flex-direction: column; margin: 0; }
}
