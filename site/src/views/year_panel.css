header { display: flex; flex-wrap: wrap; gap: 8px 14px; align-items: center; }
select { width: auto; max-width: 100%; font-size: 0.875rem; }
label, header :global(button) { font-size: 0.875rem; }

.totals { display: grid; grid-template-columns: repeat(auto-fit, minmax(6.5rem, 1fr)); gap: 10px 12px; margin: 0; }
dt, dd { margin: 0; font-size: 0.8125rem; font-weight: 400; color: var(--muted-foreground); }
dt + dd { font-size: clamp(1.05rem, 4.6vw, 1.375rem); font-weight: 650; line-height: 1.25; color: var(--foreground); }

.caveat { margin: 0; font-size: 0.75rem; }
.swatch { display: inline-block; width: 12px; height: 12px; margin-right: 8px; border-radius: 3px; background: var(--zone); }
