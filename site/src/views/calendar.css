.calendar { display: grid; grid-template-columns: auto minmax(0, 1fr); gap: 2px 8px; }
.times, .months { display: flex; font-size: 0.6875rem; color: var(--muted-foreground); }
.times { flex-direction: column; justify-content: space-between; line-height: 1; }
.months { grid-column: 2; }
.months span { flex-basis: 0; min-width: 0; text-align: center; }

.hours { position: relative; }
svg { display: block; width: 100%; height: 120px; border-radius: 6px; touch-action: pan-y pinch-zoom; cursor: crosshair; }
svg:focus:not(:focus-visible) { outline: none; }
path { fill: var(--zone); shape-rendering: crispEdges; }

.picked {
  position: absolute;
  width: 12px;
  height: 12px;
  translate: -50% -50%;
  border: 2px solid var(--background);
  border-radius: 50%;
  background: var(--foreground);
  pointer-events: none;
}

p { grid-column: 2; margin: 2px 0 0; font-size: 0.8125rem; }
