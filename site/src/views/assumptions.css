dl { display: grid; grid-template-columns: repeat(auto-fit, minmax(max(17rem, 40%), 1fr)); gap: 14px 24px; margin: 0; }
dt { font-size: 0.875rem; font-weight: 600; color: var(--foreground); }
dd { margin: 2px 0 0; font-size: 0.8125rem; line-height: 1.45; color: var(--muted-foreground); }
