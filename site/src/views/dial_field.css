.dial { gap: 3px; min-width: 0; align-content: start; font-size: 0.8125rem; font-weight: 400; }
.dial > span { color: var(--muted-foreground); }
.dial .input { font-size: 0.875rem; }
input { width: 100%; min-width: 0; font-variant-numeric: tabular-nums; appearance: textfield; }
input::-webkit-inner-spin-button { display: none; }

.held > span { color: var(--primary-text); font-weight: 600; }
.held > span::after { content: " ●"; font-size: 0.7em; }
