section { display: grid; gap: 8px; padding-bottom: 18px; break-inside: avoid; }

@media (width < 1200px) { .inputs { columns: 270px; column-gap: 28px; } }

h2 { display: flex; gap: 8px; align-items: center; margin: 0; font-size: 0.9375rem; }
h2 :global(svg) { color: var(--primary-text); }
select { width: 100%; font-size: 0.875rem; }
small { font-size: 0.75rem; line-height: 1.35; }
.note { color: var(--water); font-weight: 600; }

.pairs { display: grid; grid-template-columns: 1fr 1fr; gap: 8px 10px; }
.limit { row-gap: 2px; }
.evaporator { align-self: start; margin-top: 1.8rem; font-size: 0.875rem; }
