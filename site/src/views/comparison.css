.total { font-weight: 650; }
.part { color: var(--muted-foreground); }
:global(:is(td, th):first-child) > .part { display: block; padding-inline-start: 12px; }
