figcaption { display: grid; grid-template-columns: repeat(2, minmax(0, 13rem)); gap: 8px 4px; margin-top: 8px; color: inherit; }
.group { display: grid; gap: 1px; align-content: start; justify-items: start; }
h3 { margin: 0 0 2px 6px; font-size: 0.75rem; color: var(--muted-foreground); }
button { display: flex; gap: 7px; align-items: center; width: auto; min-height: 0; padding: 2px 6px; border-radius: 6px; font-size: clamp(0.6875rem, 3.1vw, 0.8125rem); white-space: nowrap; }
button::before { content: ""; flex: none; width: 14px; height: 14px; border-radius: 4px; background: var(--zone); box-shadow: inset 0 0 0 1px rgb(0 0 0 / 0.15); }
button:hover { background: var(--muted); }
button[aria-pressed="true"] { background: color-mix(in oklab, var(--zone) 40%, transparent); font-weight: 600; }
p { margin: 0 6px; font-size: 0.75rem; }
.limits-key { display: flex; gap: 7px; align-items: center; font-size: clamp(0.6875rem, 3.1vw, 0.8125rem); }
.muted { grid-column: 1 / -1; }
.limits-key::before { content: ""; width: 14px; height: 14px; border: 2px solid var(--limits); }

/* No air lies above the saturation curve, which leaves room there. This width is in rem, as the
   legend's is, so that it keeps to the corner that chart/frame.stet gives it. */
@container (width >= 40rem) {
  figcaption { position: absolute; top: 0; left: 0; grid-template-columns: auto; margin: 0; pointer-events: none; }
  button { pointer-events: auto; }
  p { max-width: 12rem; }
}
