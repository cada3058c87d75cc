.verdict {
  display: flex;
  flex-wrap: wrap;
  gap: 4px 32px;
  align-items: center;
  padding: 14px clamp(14px, 3vw, 22px);
  border-radius: 14px;
  background: color-mix(in oklab, var(--zone) 45%, var(--card));
  transition: background 0.2s;
}

.answer { flex: 1 1 19rem; container-type: inline-size; }
h2 { margin: 0; font-size: 1.75rem; line-height: 1.2; letter-spacing: -0.02em; }
p { min-height: 2lh; margin: 2px 0 0; font-size: 0.9375rem; line-height: 1.35; }
@container (width < 27rem) { p { min-height: 3lh; } }
@container (width < 18rem) { p { min-height: 4lh; } }

.figures { display: grid; flex: 0 1 30rem; grid-template-columns: repeat(3, 1fr); gap: 12px; margin: 0; }
dt, dd { margin: 0; font-size: 0.8125rem; font-weight: 400; color: inherit; white-space: nowrap; }
dt + dd { font-size: clamp(1.05rem, 4.6vw, 1.625rem); font-weight: 650; line-height: 1.25; font-variant-numeric: tabular-nums; }
